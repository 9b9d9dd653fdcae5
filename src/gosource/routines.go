// Lists the pieces of code that are traced.

package gosource

import (
	"fmt"
	"go/ast"
	"go/token"
	"go/types"
	"maps"
)

// A Routine is a piece of code that's traced by itself.
type Routine struct {
	Index      int // Its position in the package's Routines.
	Name       string
	Pos        token.Pos
	Parameters []*types.Var // A method's receiver is first.
	Results    []*types.Var
	Body       *ast.BlockStmt
	HasDefer   bool
	Outer      *Routine // For a function literal, the declaration that it's in.
	Unchecked  ast.Node // Code that go/types skipped, so that the routine can't be traced.

	node  ast.Node // It's nil for an initializer, which has no variables of its own.
	calls []*ast.CallExpr
}

// findRoutines lists the functions and methods that have bodies, the initializers of package
// variables, and the function literals in any of those.
func (p *Package) findRoutines() {
	p.declared, p.purity = map[*types.Func]*Routine{}, map[*Routine]bool{}
	p.bodies, p.literals, p.methods = map[*types.Func]*Routine{}, map[*ast.FuncLit]*Routine{}, map[string][]*types.Func{}
	for _, file := range p.Syntax {
		for _, decl := range file.Decls {
			for _, routine := range p.routinesOf(decl) {
				p.Routines = append(append(p.Routines, routine), p.literalsIn(routine)...)
			}
		}
	}
	for i, routine := range p.Routines {
		routine.Index, routine.Unchecked, routine.calls = i, p.findUnchecked(routine.Body), callsIn(routine)
	}
	maps.DeleteFunc(p.declared, func(_ *types.Func, routine *Routine) bool { return routine.Unchecked != nil })
}

func (p *Package) routinesOf(decl ast.Decl) []*Routine {
	var routines []*Routine
	switch decl := decl.(type) {
	case *ast.FuncDecl:
		if decl.Body != nil {
			function := p.Defs[decl.Name].(*types.Func)
			signature := function.Signature()
			routines = append(routines, newRoutine(p.nameOf(decl), decl, signature, decl.Body))
			p.bodies[function] = routines[0]
			if signature.Recv() != nil {
				p.methods[function.Name()] = append(p.methods[function.Name()], function)
			}
			if !signature.Variadic() && signature.TypeParams() == nil && signature.RecvTypeParams() == nil {
				p.declared[function] = routines[0]
			}
		}
	case *ast.GenDecl:
		// Each is traced alone, since they don't run in the order that they're written.
		for _, spec := range decl.Specs {
			if spec, ok := spec.(*ast.ValueSpec); ok && decl.Tok == token.VAR {
				alone := &ast.DeclStmt{Decl: &ast.GenDecl{Tok: token.VAR, Specs: []ast.Spec{spec}}}
				body := &ast.BlockStmt{List: []ast.Stmt{alone}}
				routines = append(routines, &Routine{Name: "var " + spec.Names[0].Name, Pos: spec.Pos(), Body: body})
			}
		}
	}
	return routines
}

func (p *Package) literalsIn(outer *Routine) []*Routine {
	var literals []*Routine
	for node := range ast.Preorder(outer.Body) {
		if literal, ok := node.(*ast.FuncLit); ok && p.isChecked(literal) {
			name := fmt.Sprintf("%s.func%d", outer.Name, len(literals)+1)
			signature := p.TypeOf(literal).(*types.Signature)
			routine := newRoutine(name, literal, signature, literal.Body)
			routine.Outer, p.literals[literal] = outer, routine
			literals = append(literals, routine)
		}
	}
	return literals
}

// withLiterals returns a routine that isn't a function literal, and then those that are in it.
func (p *Package) withLiterals(whole *Routine) []*Routine {
	end := whole.Index + 1
	for end < len(p.Routines) && p.Routines[end].Outer == whole {
		end++
	}
	return p.Routines[whole.Index:end]
}

func newRoutine(name string, node ast.Node, signature *types.Signature, body *ast.BlockStmt) *Routine {
	r := &Routine{Name: name, Pos: node.Pos(), Body: body, node: node}
	for node := range ast.Preorder(body) {
		if _, ok := node.(*ast.DeferStmt); ok {
			r.HasDefer = true
		}
	}
	if signature.Recv() != nil {
		r.Parameters = append(r.Parameters, signature.Recv())
	}
	for i := range signature.Params().Len() {
		r.Parameters = append(r.Parameters, signature.Params().At(i))
	}
	for i := range signature.Results().Len() {
		r.Results = append(r.Results, signature.Results().At(i))
	}
	return r
}

func (p *Package) nameOf(decl *ast.FuncDecl) string {
	if decl.Recv == nil {
		return decl.Name.Name
	}
	receiver := decl.Recv.List[0].Type
	if pointer, ok := receiver.(*ast.StarExpr); ok {
		receiver = pointer.X
	}
	return p.Text(receiver) + "." + decl.Name.Name
}

// Owns reports whether a variable is declared in the routine.
func (r *Routine) Owns(variable *types.Var) bool {
	return r.node != nil && declares(r.node, variable)
}

// IsExported reports whether another package may call the routine by its name.
func (r *Routine) IsExported() bool {
	decl, ok := r.node.(*ast.FuncDecl)
	return ok && decl.Name.IsExported()
}

// ResultLabel returns what the report calls the result at index i.
func (r *Routine) ResultLabel(i int) string {
	switch name := r.Results[i].Name(); {
	case name != "" && name != "_":
		return "result " + name
	case len(r.Results) == 1:
		return "result"
	default:
		return fmt.Sprint("result ", i+1)
	}
}

// Variable returns nil if the name isn't a variable's.
func (p *Package) Variable(name *ast.Ident) *types.Var {
	variable, _ := p.ObjectOf(name).(*types.Var)
	return variable
}
