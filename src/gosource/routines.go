package gosource

import (
	"fmt"
	"go/ast"
	"go/token"
	"go/types"
)

// A Routine is a piece of code that's traced by itself.
type Routine struct {
	Name       string
	Pos        token.Pos
	Parameters []*types.Var // A method's receiver is first.
	Results    []*types.Var
	Body       *ast.BlockStmt

	node ast.Node
}

// Routines returns the functions and methods that have bodies.
func (p *Package) Routines() []*Routine {
	var routines []*Routine
	for _, file := range p.Syntax {
		for _, decl := range file.Decls {
			if decl, ok := decl.(*ast.FuncDecl); ok && decl.Body != nil {
				signature := p.Defs[decl.Name].Type().(*types.Signature)
				routines = append(routines, newRoutine(p.nameOf(decl), decl, signature, decl.Body))
			}
		}
	}
	return routines
}

func newRoutine(name string, node ast.Node, signature *types.Signature, body *ast.BlockStmt) *Routine {
	r := &Routine{Name: name, Pos: node.Pos(), Body: body, node: node}
	if signature.Recv() != nil {
		r.Parameters = append(r.Parameters, signature.Recv())
	}
	for i := range signature.Params().Len() {
		r.Parameters = append(r.Parameters, signature.Params().At(i))
	}
	for i := range signature.Results().Len() {
		r.Results = append(r.Results, signature.Results().At(i))
	}
	return r
}

func (p *Package) nameOf(decl *ast.FuncDecl) string {
	if decl.Recv == nil {
		return decl.Name.Name
	}
	receiver := decl.Recv.List[0].Type
	if pointer, ok := receiver.(*ast.StarExpr); ok {
		receiver = pointer.X
	}
	return p.Text(receiver) + "." + decl.Name.Name
}

// Owns reports whether a variable is declared in the routine.
func (r *Routine) Owns(variable *types.Var) bool { return declares(r.node, variable) }

// ResultLabel returns what the report calls the result at index i.
func (r *Routine) ResultLabel(i int) string {
	switch name := r.Results[i].Name(); {
	case name != "" && name != "_":
		return "result " + name
	case len(r.Results) == 1:
		return "result"
	default:
		return fmt.Sprint("result ", i+1)
	}
}

// Variable returns nil if the name isn't a variable's.
func (p *Package) Variable(name *ast.Ident) *types.Var {
	variable, _ := p.ObjectOf(name).(*types.Var)
	return variable
}
