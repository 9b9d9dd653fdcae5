// Tells the memory that a routine made itself from what it was given.

package gosource

import (
	"go/ast"
	"go/token"
	"go/types"
	"slices"
)

// A reach says how a value is got at: from a variable, through so many pointers, slices and maps.
// An address is one less deep than what it points to. The root is nil if it isn't known.
type reach struct {
	root  *types.Var
	depth int
}

func (r reach) deeper(by int) reach { return reach{r.root, r.depth + by} }

func (p *Package) reach(e ast.Expr) reach {
	switch e := ast.Unparen(e).(type) {
	case *ast.Ident:
		return reach{root: p.Variable(e)}
	case *ast.SelectorExpr:
		if p.Selections[e] == nil {
			return p.reach(e.Sel)
		}
		holder := p.holder(e)
		return p.reachOf(holder).deeper(count(isPointer(p.typeOfArgument(holder))))
	case *ast.IndexExpr:
		return p.reach(e.X).deeper(count(!IsAggregate(p.TypeOf(e.X))))
	case *ast.SliceExpr:
		return p.reach(e.X).deeper(-count(IsAggregate(p.TypeOf(e.X))))
	case *ast.StarExpr:
		return p.reach(e.X).deeper(1)
	case *ast.UnaryExpr:
		if e.Op == token.AND {
			return p.reach(e.X).deeper(-1)
		}
	case *ast.CallExpr:
		if p.Types[e.Fun].IsType() {
			return p.reach(e.Args[0])
		}
		if i := p.handedBack(e); i >= 0 {
			return p.reachOf(p.arguments(e)[i])
		}
	}
	return reach{}
}

// handedBack returns the index of the pointer argument that a call always returns, as each does in
// `b.Mode(m).Gain(g)`, or -1.
func (p *Package) handedBack(call *ast.CallExpr) int {
	routine := p.declaredCallee(call)
	if routine == nil || routine.HasDefer || len(routine.Results) != 1 || !isPointer(routine.Results[0].Type()) ||
		len(p.arguments(call)) != len(routine.Parameters) {
		return -1
	}
	return slices.IndexFunc(routine.Parameters, func(parameter *types.Var) bool {
		isParameter := func(e ast.Expr) bool {
			name, ok := ast.Unparen(e).(*ast.Ident)
			return ok && p.Variable(name) == parameter
		}
		for node := range nodesIn(routine) {
			if s, ok := node.(*ast.ReturnStmt); ok && !slices.ContainsFunc(s.Results, isParameter) {
				return false
			}
		}
		return isPointer(parameter.Type()) && !p.Escapes(parameter) && !slices.ContainsFunc(targetsWithClosures(routine.Body), isParameter)
	})
}

func (p *Package) reachOf(a argument) reach {
	found, t := p.reach(a.written), p.TypeOf(a.written)
	for _, field := range a.embedded {
		found, t = found.deeper(count(isPointer(t))), field.Type()
	}
	return found.deeper(a.adjust)
}

// isPrivate reports whether r leads to memory that the routine made itself.
func (p *Package) isPrivate(r reach, routine *Routine) bool {
	return routine.Owns(r.root) && r.depth < p.outsideDepth(r.root, routine)
}

// No depth beyond this one is told apart, so that a recursive function's changes are finite.
const deepest = 3

// outsideDepth returns the least depth at which a variable may lead to memory that isn't private.
func (p *Package) outsideDepth(variable *types.Var, routine *Routine) int {
	if !routine.Owns(variable) || slices.Contains(routine.Parameters, variable) {
		return 1
	}
	if depth, ok := p.borrowed[variable]; ok {
		return depth
	}
	return deepest + 1
}

// findBorrowed finds the variables that are given pointers which come from outside their routine.
func (p *Package) findBorrowed() {
	p.borrowed = map[*types.Var]int{}
	for _, routine := range p.Routines {
		for a := range ownAssignments(routine) {
			to := p.reach(a.target)
			if !routine.Owns(to.root) || a.source == nil || !p.mentionsOutside(a.source, routine) {
				continue
			}
			// What `&T{p}` points to is new, and only what's beyond that is borrowed.
			address, _ := ast.Unparen(a.source).(*ast.UnaryExpr)
			isNew := address != nil && p.reach(address).root == nil
			p.borrowed[to.root] = min(to.depth+1+count(isNew), p.outsideDepth(to.root, routine))
		}
	}
}

func (p *Package) mentionsOutside(source ast.Expr, routine *Routine) (found bool) {
	ast.Inspect(source, func(node ast.Node) bool {
		e, ok := node.(ast.Expr)
		if !ok || found {
			return !found
		}
		if p.Builtin(e) == "append" {
			found = p.mentionsOutside(ast.Unparen(e).(*ast.CallExpr).Args[0], routine)
			return false
		}
		if root := p.reach(e).root; root != nil && !root.IsField() && !isScalar(p.TypeOf(e)) {
			found = p.outsideDepth(root, routine) <= deepest
			return false
		}
		if call, ok := e.(*ast.CallExpr); ok && !isScalar(p.TypeOf(e)) {
			found = p.returnsGlobal(p.declaredCallee(call))
		}
		return !isScalar(p.TypeOf(e))
	})
	return found
}

// returnsGlobal reports whether a routine may return a way into one of the package's variables.
func (p *Package) returnsGlobal(routine *Routine) bool {
	if routine == nil {
		return false
	}
	isGlobal := func(e ast.Expr) bool {
		root := p.reach(e).root
		return root != nil && !routine.Owns(root) && p.HoldsPlaces(p.TypeOf(e))
	}
	for node := range nodesIn(routine) {
		if s, ok := node.(*ast.ReturnStmt); ok && slices.ContainsFunc(s.Results, isGlobal) {
			return true
		}
	}
	return false
}
