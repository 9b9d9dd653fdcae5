// Finds the variables that other code may change.

package gosource

import (
	"go/ast"
	"go/token"
	"go/types"
)

// Escapes reports whether a variable may be changed through a pointer or by a closure.
func (p *Package) Escapes(variable *types.Var) bool { return p.escapes[variable] > 0 }

func (p *Package) findEscapes() {
	p.escapes = map[*types.Var]int{}
	mark := func(e ast.Expr) {
		if name, ok := ast.Unparen(e).(*ast.Ident); ok && p.Variable(name) != nil {
			p.escapes[p.Variable(name)]++
		}
	}
	for _, file := range p.Syntax {
		ast.Inspect(file, func(node ast.Node) bool {
			switch node := node.(type) {
			case *ast.UnaryExpr:
				if node.Op == token.AND {
					mark(node.X)
				}
			case *ast.SelectorExpr:
				if p.takesAddress(node) {
					mark(node.X)
				}
				_, isOfName := p.container(node.X).(*ast.Ident)
				return !isOfName || p.Variable(node.Sel) == nil // The address in `(&r).w` goes nowhere.
			case *ast.FuncLit:
				for _, e := range targetsWithClosures(node.Body) {
					if name, ok := ast.Unparen(e).(*ast.Ident); ok && !declares(node, p.Variable(name)) {
						mark(name)
					}
				}
			}
			return true
		})
	}
}

// takesAddress reports whether x.f means (&x).f.
func (p *Package) takesAddress(e *ast.SelectorExpr) bool {
	selection := p.Selections[e]
	if selection == nil || selection.Kind() != types.MethodVal {
		return false
	}
	receiver := selection.Obj().(*types.Func).Signature().Recv()
	return receiver != nil && isPointer(receiver.Type()) && !isPointer(p.TypeOf(e.X))
}
