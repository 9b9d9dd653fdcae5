package gosource

import (
	"fmt"
	"go/ast"
	"go/token"
	"go/types"
)

// A Routine is a piece of code that's traced by itself.
type Routine struct {
	Name       string
	Pos        token.Pos
	Parameters []*types.Var // A method's receiver is first.
	Results    []*types.Var
	Body       *ast.BlockStmt

	node ast.Node // It's nil for an initializer, which has no variables of its own.
}

// Routines returns the functions and methods that have bodies, the initializers of package
// variables, and the function literals in any of those.
func (p *Package) Routines() []*Routine {
	var routines []*Routine
	for _, file := range p.Syntax {
		for _, decl := range file.Decls {
			if routine := p.routineOf(decl); routine != nil {
				routines = append(append(routines, routine), p.literalsIn(routine)...)
			}
		}
	}
	return routines
}

func (p *Package) routineOf(decl ast.Decl) *Routine {
	switch decl := decl.(type) {
	case *ast.FuncDecl:
		if decl.Body != nil {
			return newRoutine(p.nameOf(decl), decl, p.Defs[decl.Name].Type().(*types.Signature), decl.Body)
		}
	case *ast.GenDecl:
		if decl.Tok == token.VAR && len(decl.Specs) > 0 {
			body := &ast.BlockStmt{List: []ast.Stmt{&ast.DeclStmt{Decl: decl}}}
			return &Routine{Name: "var " + decl.Specs[0].(*ast.ValueSpec).Names[0].Name, Pos: decl.Pos(), Body: body}
		}
	}
	return nil
}

func (p *Package) literalsIn(outer *Routine) []*Routine {
	var literals []*Routine
	for node := range ast.Preorder(outer.Body) {
		if literal, ok := node.(*ast.FuncLit); ok {
			name := fmt.Sprintf("%s.func%d", outer.Name, len(literals)+1)
			signature := p.TypeOf(literal).(*types.Signature)
			literals = append(literals, newRoutine(name, literal, signature, literal.Body))
		}
	}
	return literals
}

func newRoutine(name string, node ast.Node, signature *types.Signature, body *ast.BlockStmt) *Routine {
	r := &Routine{Name: name, Pos: node.Pos(), Body: body, node: node}
	if signature.Recv() != nil {
		r.Parameters = append(r.Parameters, signature.Recv())
	}
	for i := range signature.Params().Len() {
		r.Parameters = append(r.Parameters, signature.Params().At(i))
	}
	for i := range signature.Results().Len() {
		r.Results = append(r.Results, signature.Results().At(i))
	}
	return r
}

func (p *Package) nameOf(decl *ast.FuncDecl) string {
	if decl.Recv == nil {
		return decl.Name.Name
	}
	receiver := decl.Recv.List[0].Type
	if pointer, ok := receiver.(*ast.StarExpr); ok {
		receiver = pointer.X
	}
	return p.Text(receiver) + "." + decl.Name.Name
}

// Owns reports whether a variable is declared in the routine.
func (r *Routine) Owns(variable *types.Var) bool {
	return r.node != nil && declares(r.node, variable)
}

// ResultLabel returns what the report calls the result at index i.
func (r *Routine) ResultLabel(i int) string {
	switch name := r.Results[i].Name(); {
	case name != "" && name != "_":
		return "result " + name
	case len(r.Results) == 1:
		return "result"
	default:
		return fmt.Sprint("result ", i+1)
	}
}

// Variable returns nil if the name isn't a variable's.
func (p *Package) Variable(name *ast.Ident) *types.Var {
	variable, _ := p.ObjectOf(name).(*types.Var)
	return variable
}
