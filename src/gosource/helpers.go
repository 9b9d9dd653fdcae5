// Decides which calls are of helpers, which change no memory and are traced in place.

package gosource

import (
	"go/ast"
	"go/token"
	"go/types"
)

// Helper returns the routine that a call runs, if that only computes and so can be traced in place.
// It also returns the call's arguments, with any receiver first.
func (p *Package) Helper(call *ast.CallExpr) (*Routine, []ast.Expr) {
	routine := p.declaredCallee(call)
	if routine == nil || !p.isPure(routine) {
		return nil, nil
	}
	arguments := call.Args
	if method, ok := ast.Unparen(call.Fun).(*ast.SelectorExpr); ok {
		if selection := p.Selections[method]; selection != nil && selection.Kind() == types.MethodVal {
			arguments = append([]ast.Expr{method.X}, arguments...)
		}
	}
	if len(arguments) != len(routine.Parameters) {
		return nil, nil // One call's results are the arguments.
	}
	return routine, arguments
}

func (p *Package) isPure(routine *Routine) bool {
	if _, isKnown := p.purity[routine]; !isKnown {
		p.purity[routine] = false // This stands if it turns out to call itself.
		p.purity[routine] = p.changesNothing(routine)
	}
	return p.purity[routine]
}

func (p *Package) changesNothing(routine *Routine) bool {
	for _, e := range targetsWithClosures(routine.Body) {
		name, ok := ast.Unparen(e).(*ast.Ident)
		if !ok || name.Name != "_" && !routine.Owns(p.Variable(name)) {
			return false
		}
	}

	isPure, panicEnd := true, token.NoPos
	ast.Inspect(routine.Body, func(node ast.Node) bool {
		switch node := node.(type) {
		case *ast.DeferStmt, *ast.GoStmt, *ast.SendStmt, *ast.SelectStmt, *ast.FuncLit:
			isPure = false
		case *ast.BranchStmt:
			isPure = isPure && node.Tok != token.GOTO
		case *ast.RangeStmt:
			_, isBasic := p.TypeOf(node.X).Underlying().(*types.Basic)
			isBasic = isBasic && p.TypeOf(node.X) != types.Typ[types.Invalid]
			isPure = isPure && (isBasic || HasElements(p.TypeOf(node.X)))
		case *ast.Ident:
			isPure = isPure && !(routine.Owns(p.Variable(node)) && p.Escapes(p.Variable(node)))
		case *ast.ExprStmt:
			if p.Builtin(node.X) == "panic" {
				panicEnd = node.End()
			}
		case *ast.CallExpr:
			// The caller doesn't go on after a panic, so another package may make its message.
			makesMessage := node.Pos() < panicEnd && p.declaredCallee(node) == nil
			isPure = isPure && (makesMessage || !p.Disturbs(node))
		case *ast.UnaryExpr:
			isPure = isPure && !p.Disturbs(node)
		}
		return isPure
	})
	return isPure
}
