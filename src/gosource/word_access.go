// Serves only --word. Decides whether an expression is the word, or points to it.

package gosource

import (
	"go/ast"
	"go/token"
	"go/types"
	"slices"
)

// An Access says whether some code means the word.
type Access struct {
	May     bool
	Through *types.Var // It only does in the calls where this parameter points to the word.
}

func (a Access) isSure() bool { return a.May && a.Through == nil }

// Access is for e as a value, or as the target of an assignment.
func (w *Word) Access(e ast.Expr) Access {
	if star, ok := plain(e).(*ast.StarExpr); ok {
		return w.address(star.X)
	}
	return Access{May: w.isNamed(e) || w.isGetterCall(e)}
}

// address is for what e points to.
func (w *Word) address(e ast.Expr) Access {
	switch e := ast.Unparen(e).(type) {
	case *ast.UnaryExpr:
		if e.Op == token.AND {
			return w.Access(e.X)
		}
	case *ast.CallExpr:
		if w.isPointerConversion(e) {
			return w.address(e.Args[0])
		}
	case *ast.Ident:
		variable := w.Variable(e)
		if w.parameters[variable] && isPointer(variable.Type()) && isInteger(pointee(variable.Type())) {
			return Access{true, variable}
		}
		return Access{May: w.holders[variable]}
	}
	return Access{}
}

// Passed is for the argument at index i, counting any receiver, which may be the word or its address.
func (w *Word) Passed(call *ast.CallExpr, i int) Access { return w.passed(w.arguments(call)[i]) }

func (w *Word) passed(a argument) Access {
	if last := len(a.embedded) - 1; last >= 0 {
		holder := w.typeOfArgument(argument{written: a.written, embedded: a.embedded[:last]})
		return Access{May: a.embedded[last].Name() == w.declaration.Name() && w.isOwner(pointee(holder))}
	}
	if isPointer(w.TypeOf(a.written)) {
		return w.address(a.written)
	}
	return w.Access(a.written)
}

// findHolders finds the variables that only ever point to the word, as p does after `p := &reg`.
func (w *Word) findHolders() {
	w.parameters = map[*types.Var]bool{}
	holders := map[*types.Var]bool{}
	isOther := map[*types.Var]bool{}
	for _, routine := range w.Routines {
		for _, parameter := range routine.Parameters {
			w.parameters[parameter] = true
		}
		for _, variable := range slices.Concat(routine.Parameters, routine.Results) {
			isOther[variable] = true
		}
		for a := range ownAssignments(routine) {
			name, ok := ast.Unparen(a.target).(*ast.Ident)
			if !ok || a.source == nil || w.Types[a.source].IsNil() {
				continue
			}
			if variable := w.Variable(name); variable != nil && isPointer(variable.Type()) && w.address(a.source).isSure() {
				holders[variable] = true
			} else {
				isOther[variable] = true
			}
		}
	}
	for variable := range isOther {
		delete(holders, variable)
	}
	w.holders = holders
}

// lends reports whether a node is a pointer to the word, or a method that's given one.
func (w *Word) lends(node ast.Node) bool {
	e, ok := node.(ast.Expr)
	if !ok {
		return false
	}
	receiver, isMethod := w.receiver(e)
	return w.address(e).isSure() || isMethod && receiver.adjust < 0 && w.passed(receiver).isSure()
}

// isGetterCall reports whether e calls a function that does nothing to the word but return it, as one that
// takes a lock first may.
func (w *Word) isGetterCall(e ast.Expr) bool {
	call, ok := ast.Unparen(e).(*ast.CallExpr)
	if !ok {
		return false
	}
	getter := w.declaredCallee(call)
	if getter == nil || len(getter.Results) != 1 || getter.Results[0].Name() != "" || !types.Identical(getter.Results[0].Type(), w.declaration.Type()) {
		return false
	}
	for node := range nodesIn(getter) {
		if s, ok := node.(*ast.ReturnStmt); ok && !w.isCopy(s.Results[0]) {
			return false
		}
	}
	return true
}

func (w *Word) isCopy(e ast.Expr) bool {
	if name, ok := e.(*ast.Ident); ok && !w.isNamed(e) && !w.varying[w.Variable(name)] && w.routineAt(e).Owns(w.Variable(name)) {
		e = w.firstValues[w.Variable(name)]
	}
	return w.isNamed(e)
}
