// Finds the places in memory that code names, and the names that a routine assigns.

package gosource

import (
	"cmp"
	"go/ast"
	"go/token"
	"go/types"
	"slices"
)

// Path splits an expression such as b.regs[i] into its variable and the field selections, indexes
// and dereferences that follow. The variable is nil if e isn't of that form.
func (p *Package) Path(e ast.Expr) (root *types.Var, steps []ast.Expr) {
	root, steps = p.WrittenPath(e)
	for _, step := range steps {
		if index, ok := step.(*ast.IndexExpr); ok && p.IsWordMap(p.TypeOf(index.X)) && !p.KnowsKey(index) {
			return nil, nil
		}
	}
	return root, steps
}

// WrittenPath also allows a map's key that's only known by how it's written.
func (p *Package) WrittenPath(e ast.Expr) (root *types.Var, steps []ast.Expr) {
	if p.ImportsUnsafe {
		return nil, nil // Any two places might overlap.
	}
	var inner ast.Expr
	switch e := plain(e).(type) {
	case *ast.Ident:
		return p.Variable(e), nil
	case *ast.SelectorExpr:
		if p.Selections[e] == nil {
			return p.Variable(e.Sel), nil // It's another package's variable, or has no type.
		}
		inner = p.container(e.X)
	case *ast.IndexExpr:
		if !HasElements(p.TypeOf(e.X)) && !p.IsWordMap(p.TypeOf(e.X)) {
			return nil, nil
		}
		inner = p.container(e.X)
	case *ast.StarExpr:
		inner = e.X
	default:
		return nil, nil
	}
	root, steps = p.WrittenPath(inner)
	return root, append(steps, plain(e))
}

// MayMove reports whether a call beside an assignment could change which place its target is.
func (p *Package) MayMove(target ast.Expr, routine *Routine) bool {
	root, steps := p.Path(target)
	if !p.IsUnordered(target) || len(steps) == 0 {
		return false
	}
	field, _ := steps[0].(*ast.SelectorExpr)
	isPromoted := field != nil && len(p.Selections[field].Index()) > 1
	return len(steps) > 1 || isPromoted || !routine.Owns(root) || p.Escapes(root)
}

// HoldsPlaces reports whether assigning a value of this type may change what some path reads.
func (p *Package) HoldsPlaces(t types.Type) bool {
	if _, isGeneric := types.Unalias(t).(*types.TypeParam); isGeneric {
		return true
	}
	switch t := t.Underlying().(type) {
	case *types.Basic:
		return t.Kind() == types.Invalid
	case *types.Map:
		return p.IsWordMap(t)
	case *types.Interface, *types.Signature, *types.Chan:
		return false
	}
	return true
}

// CopiesPlaces reports whether e is a struct or an array that's already in memory.
func (p *Package) CopiesPlaces(e ast.Expr) bool {
	root, _ := p.Path(e)
	return root != nil && IsAggregate(p.TypeOf(e))
}

// IsNewZero reports whether e makes something new that holds only zeros.
func (p *Package) IsNewZero(e ast.Expr) bool {
	switch e := ast.Unparen(e).(type) {
	case *ast.CompositeLit:
		return len(e.Elts) == 0
	case *ast.UnaryExpr:
		_, isLiteral := ast.Unparen(e.X).(*ast.CompositeLit)
		return e.Op == token.AND && isLiteral && p.IsNewZero(e.X)
	case *ast.CallExpr:
		return p.Builtin(e) == "make" || p.Builtin(e) == "new" && p.Types[e.Args[0]].IsType()
	}
	return false
}

// ChangedNames returns the last name in the target of each assignment that isn't a declaration,
// also in a setter or by way of a pointer, and the name of each parameter that may be changed through
// a pointer or by a closure.
func (p *Package) ChangedNames(routine *Routine) []string {
	if routine.Outer != nil {
		return slices.Concat(p.changedBy(routine), p.changedBy(routine.Outer))
	}
	return p.changedBy(routine)
}

func (p *Package) changedBy(routine *Routine) []string {
	var names []string
	for _, e := range targetsWithClosures(routine.Body) {
		if name := LastName(e); name != nil && p.Defs[name] == nil {
			names = append(names, name.Name)
		}
	}
	names = slices.Concat(names, p.setterChanges(routine).names(), p.pointedBy(routine).changed)
	for _, parameter := range routine.Parameters {
		if p.Escapes(parameter) {
			names = append(names, parameter.Name())
		}
	}
	slices.Sort(names)
	return slices.Compact(names)
}

// ReplacedNames returns the last name of each struct or array that's assigned whole, other than by
// its declaration. One that's assigned from a call or a channel is left out, as a new reading.
func (p *Package) ReplacedNames(routine *Routine) []string {
	names := slices.Clone(p.pointedBy(routine).replaced)
	for _, part := range p.withLiterals(cmp.Or(routine.Outer, routine)) {
		for a := range ownAssignments(part) {
			name := LastName(a.target)
			if name != nil && p.Defs[name] == nil && IsAggregate(p.TypeOf(a.target)) && !isReading(a.source) {
				names = append(names, name.Name)
			}
		}
	}
	return names
}

func isReading(e ast.Expr) bool {
	switch e := ast.Unparen(e).(type) {
	case *ast.CallExpr:
		return true
	case *ast.UnaryExpr:
		return e.Op == token.ARROW
	}
	return false
}

// OwnNames returns the names of the routine's own variables.
func (p *Package) OwnNames(routine *Routine) []string {
	var names []string
	variables := slices.Concat(routine.Parameters, routine.Results)
	for a := range ownAssignments(routine) {
		variables = append(variables, p.reach(a.target).root)
	}
	for _, variable := range variables {
		if routine.Owns(variable) {
			names = append(names, variable.Name())
		}
	}
	slices.Sort(names)
	return slices.Compact(names)
}

// DeclaredNames returns those of the variables that the routine's body declares.
func (p *Package) DeclaredNames(routine *Routine) (names []string) {
	for a := range ownAssignments(routine) {
		if name, ok := a.target.(*ast.Ident); ok && p.Defs[name] != nil {
			names = append(names, name.Name)
		}
	}
	return names
}

// HidesVariable reports whether the variable's name meant another variable where it was declared.
func HidesVariable(variable *types.Var) bool {
	if variable.Parent() == nil || variable.Parent().Parent() == nil {
		return false
	}
	_, hidden := variable.Parent().Parent().LookupParent(variable.Name(), variable.Pos())
	_, isVariable := hidden.(*types.Var)
	return isVariable
}
