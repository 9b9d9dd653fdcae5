// Finds the locals whose addresses are only lent to setters.

package gosource

import (
	"go/ast"
	"go/token"
	"go/types"
)

// lending has which variables are lent, and which parameters only borrow.
type lending struct {
	loans        map[*types.Var]int // How many of its escapes are only loans.
	lentToSetter map[*types.Var]bool
	returning    map[*types.Var]bool // See givesBack.
}

// IsOnlyLent reports whether a variable's address is taken for a setter, and goes only to helpers
// that don't keep it. It's then as safe from other code as any local.
func (p *Package) IsOnlyLent(variable *types.Var) bool {
	return p.lentToSetter[variable] && p.loans[variable] == p.escapes[variable]
}

func (p *Package) findLoans() {
	p.loans, p.lentToSetter, p.returning = map[*types.Var]int{}, map[*types.Var]bool{}, map[*types.Var]bool{}
	for _, routine := range p.Routines {
		p.eachLoan(routine, func(r Reference, variable *types.Var, isSetter bool) {
			if r.IsAddress && routine.Owns(variable) {
				p.loans[variable]++
				p.lentToSetter[variable] = p.lentToSetter[variable] || isSetter
			}
		})
	}
}

// eachLoan visits each variable, or address of one, that's passed to a helper which won't keep it.
// A setter has to be called by itself, since Go doesn't say whether `w | set(&w)` reads w first.
func (p *Package) eachLoan(routine *Routine, visit func(r Reference, variable *types.Var, isSetter bool)) {
	isAlone := map[ast.Expr]bool{}
	for node := range nodesIn(routine) {
		isAlone[loneValue(node)] = true
	}
	for _, call := range routine.calls {
		callee, _ := p.Helper(call)
		setter, _ := p.Setter(call)
		if setter != nil && isAlone[call] {
			callee = setter
		}
		for i := 0; callee != nil && i < len(callee.Parameters); i++ {
			r, ok := p.refer(call, callee, i)
			name, isName := r.Path.(*ast.Ident)
			if ok && isName && r.Earlier == nil && len(r.Embedded) == 0 && p.givesBack(callee, r.Parameter) {
				visit(r, p.Variable(name), setter != nil)
			}
		}
	}
}

// givesBack reports whether a parameter points to an integer or a bool, and the routine only reads
// and writes through it, or lends it on.
func (p *Package) givesBack(routine *Routine, parameter *types.Var) bool {
	if answer, isKnown := p.returning[parameter]; isKnown {
		return answer
	}
	if !isPointer(parameter.Type()) || !isScalar(pointee(parameter.Type())) || routine.HasDefer {
		return false
	}

	isFollowed := func(e ast.Expr) bool {
		star, ok := ast.Unparen(e).(*ast.StarExpr)
		return ok && p.reach(star.X) == reach{root: parameter}
	}
	otherUses := 0
	for node := range ast.Preorder(routine.Body) {
		if name, ok := node.(*ast.Ident); ok && p.Uses[name] == parameter {
			otherUses++
		}
	}
	for node := range nodesIn(routine) {
		switch e := node.(type) {
		case *ast.StarExpr:
			_, isBare := ast.Unparen(e.X).(*ast.Ident)
			otherUses -= count(isBare && isFollowed(e))
		case *ast.UnaryExpr:
			otherUses += count(e.Op == token.AND && isFollowed(e.X))
		case *ast.SelectorExpr:
			otherUses += count(p.takesAddress(e) && isFollowed(e.X))
		}
	}
	p.eachLoan(routine, func(_ Reference, variable *types.Var, _ bool) { otherUses -= count(variable == parameter) })
	p.returning[parameter] = otherUses == 0
	return otherUses == 0
}
