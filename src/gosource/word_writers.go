// Serves only --word. Finds the routines that may store the word, and how they're called.

package gosource

import (
	"go/ast"
	"slices"
)

// isStore reports whether a node is the target of a store to the word, or a literal that sets it.
func (w *Word) isStore(node ast.Node) bool {
	switch e := node.(type) {
	case *ast.CompositeLit:
		return w.ValueIn(e) != nil
	case *ast.Ident, *ast.SelectorExpr, *ast.StarExpr:
		return w.Access(e.(ast.Expr)).isSure() && w.isAssigned(e.(ast.Expr))
	}
	return false
}

func (w *Word) findWriters() {
	callee := func(call *ast.CallExpr) []*Routine { return []*Routine{w.declaredCallee(call)} }
	w.Writers = w.withCallers(callee, func(node ast.Node) bool { return w.isStore(node) || w.lends(node) })
}

// Setter is like the package's. It also follows any other writer that can be, such as a constructor,
// and needn't tie a word to its caller's name for it.
func (w *Word) Setter(call *ast.CallExpr) (*Routine, []ast.Expr) {
	routine, arguments := w.declaredCallee(call), w.arguments(call)
	if routine == nil || w.postponed[call] || len(arguments) != len(routine.Parameters) {
		return nil, nil
	}
	if _, isKnown := w.follows[routine]; !isKnown {
		w.follows[routine] = w.isSetter(routine) || w.Writers[routine] && w.canBeFollowed(routine)
	}
	if !w.follows[routine] {
		return nil, nil
	}
	return routine, asWritten(arguments)
}

// withCallers returns the routines that have a node which passes the test, and those that lead to them.
func (p *Package) withCallers(callees func(*ast.CallExpr) []*Routine, test func(ast.Node) bool) map[*Routine]bool {
	found, callers := map[*Routine]bool{}, map[*Routine][]*Routine{}
	var waiting []*Routine
	for _, routine := range p.Routines {
		for _, call := range routine.calls {
			for _, callee := range callees(call) {
				callers[callee] = append(callers[callee], routine)
			}
		}
		for node := range nodesIn(routine) {
			if node != nil && test(node) {
				waiting = append(waiting, routine)
				break
			}
		}
	}
	for ; len(waiting) > 0; waiting = waiting[1:] {
		if routine := waiting[0]; !found[routine] {
			found[routine], waiting = true, append(waiting, callers[routine]...)
		}
	}
	return found
}

// Callees returns the routines that the calls among these nodes name.
func (p *Package) Callees(nodes map[ast.Node]bool) map[*Routine]bool {
	found := map[*Routine]bool{}
	for node := range nodes {
		if call, ok := node.(*ast.CallExpr); ok {
			found[p.declaredCallee(call)] = true
		}
	}
	return found
}

// UnfollowedRuns returns the code that may run each writer without its being traced in place.
func (w *Word) UnfollowedRuns(followed map[ast.Node]bool) map[*Routine][]Code {
	found, byName := map[*Routine][]Code{}, map[string][]*Routine{}
	add := func(code Code, routines []*Routine) {
		for _, routine := range routines {
			if w.Writers[routine] {
				found[routine] = append(found[routine], code)
			}
		}
	}
	for function, routine := range w.bodies {
		byName[function.Name()] = append(byName[function.Name()], routine)
	}
	for code := range w.allCode {
		if call, ok := code.Node.(*ast.CallExpr); ok {
			add(code, w.MayRun(call)[count(followed[call]):]) // The callee is first.
		} else if name, ok := code.Node.(*ast.Ident); ok && w.isUnresolved(name) {
			add(Code{w.statementAt(name), code.Routine}, byName[name.Name])
		}
	}
	for _, value := range w.functionValues {
		routines, _ := w.named(value)
		if _, isLiteral := ast.Unparen(value).(*ast.FuncLit); !isLiteral {
			add(Code{value, w.routineAt(value)}, slices.DeleteFunc(routines, func(r *Routine) bool { return found[r] != nil }))
		}
	}
	return found
}
