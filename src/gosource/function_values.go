// Finds the routines that a function value or an interface's method may stand for.

package gosource

import (
	"go/ast"
	"go/types"
)

// functionUses has where the package's functions go, other than to a call.
type functionUses struct {
	functionValues []ast.Expr
	firstValues    map[*types.Var]ast.Expr // What each variable is declared with.
	firstHolders   map[ast.Expr]*types.Var // The same, the other way round.
	passedOn       map[types.Object]bool   // It's used other than by being called.
}

// routinesFor returns those of the package's routines that e may stand for.
func (p *Package) routinesFor(e ast.Expr) (found []*Routine) {
	for _, value := range p.valuesFor(e) {
		routines, _ := p.named(value)
		found = append(found, routines...)
	}
	return found
}

// MayRun returns the routines that a call may be to, and those that it's handed.
func (p *Package) MayRun(call *ast.CallExpr) []*Routine {
	found := p.routinesFor(call.Fun)
	if p.Builtin(call) == "" && !p.Types[call.Fun].IsType() {
		for _, e := range call.Args {
			found = append(found, p.routinesFor(e)...)
		}
	}
	return found
}

// valuesFor returns the function literals and the names of functions that e may stand for.
func (p *Package) valuesFor(e ast.Expr) []ast.Expr {
	signature, isFunction := p.TypeOf(e).Underlying().(*types.Signature)
	if !isFunction || p.Types[e].IsType() || p.Types[e].IsBuiltin() {
		return nil
	}
	if _, ok := p.named(e); ok {
		return []ast.Expr{e}
	}
	if name, ok := ast.Unparen(e).(*ast.Ident); ok && !p.varying[p.Variable(name)] {
		first := p.firstValues[p.Variable(name)]
		if _, ok := p.named(first); ok {
			return []ast.Expr{first}
		}
	}
	var found []ast.Expr
	for _, value := range p.functionValues {
		if !p.isOnlyCalled(value) && types.Identical(p.TypeOf(value).Underlying(), signature) {
			found = append(found, value)
		}
	}
	return found
}

// isOnlyCalled reports whether a function goes into a variable that's never passed on.
func (p *Package) isOnlyCalled(value ast.Expr) bool {
	holder := p.firstHolders[value]
	return holder != nil && !p.varying[holder] && !p.passedOn[holder]
}

// named reports false unless e is a function literal, or names a function or a method.
func (p *Package) named(e ast.Expr) ([]*Routine, bool) {
	switch e := ast.Unparen(e).(type) {
	case *ast.FuncLit:
		return []*Routine{p.literals[e]}, true
	case *ast.IndexExpr:
		return p.named(e.X)
	case *ast.IndexListExpr:
		return p.named(e.X)
	}
	function := p.callee(&ast.CallExpr{Fun: e})
	if function == nil {
		return nil, false
	}
	if routine := p.bodies[function.Origin()]; routine != nil {
		return []*Routine{routine}, true
	}
	var methods []*Routine // It may be an interface's.
	for _, method := range p.methods[function.Name()] {
		if method.Pkg() == function.Pkg() && method.Signature().Params().Len() == function.Signature().Params().Len() {
			methods = append(methods, p.bodies[method])
		}
	}
	return methods, true
}

// findFunctionValues finds the functions that are used other than by being called.
func (p *Package) findFunctionValues() {
	p.firstValues, p.firstHolders, p.passedOn = map[*types.Var]ast.Expr{}, map[ast.Expr]*types.Var{}, map[types.Object]bool{}
	for _, routine := range p.Routines {
		p.addFunctionValues(routine)
	}
}

func (p *Package) addFunctionValues(routine *Routine) {
	isTaken := map[ast.Expr]bool{}
	for node := range nodesIn(routine) {
		e, _ := node.(ast.Expr)
		if _, ok := p.named(e); ok && !isTaken[e] {
			p.functionValues = append(p.functionValues, e)
		}
		switch e := e.(type) {
		case *ast.Ident:
			p.passedOn[p.Uses[e]] = p.passedOn[p.Uses[e]] || !isTaken[e]
		case *ast.CallExpr:
			isTaken[e.Fun] = true
		case *ast.ParenExpr:
			isTaken[e.X] = true
		case *ast.SelectorExpr:
			isTaken[e.Sel] = true
		case *ast.IndexExpr:
			isTaken[e.X] = true
		case *ast.IndexListExpr:
			isTaken[e.X] = true
		}
	}
	for a := range ownAssignments(routine) {
		if name, ok := a.target.(*ast.Ident); ok && p.Defs[name] != nil {
			p.firstValues[p.Variable(name)], p.firstHolders[a.source] = a.source, p.Variable(name)
		}
	}
}
