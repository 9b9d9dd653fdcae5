package gosource

import (
	"cmp"
	"go/ast"
	"go/types"
	"slices"
)

// A flow is a value that's put in a variable or a field, or somewhere that it leads.
type flow struct {
	argument
	caller *Routine // It's nil unless the value is passed in a call.
}

// findFlows finds where each variable and field may get a pointer from, in any order.
func (p *Package) findFlows() {
	p.flows, p.pointed = map[*types.Var][]flow{}, map[*Routine]pointed{}
	add := func(to *types.Var, from flow) {
		if to != nil && mayPoint(to.Type()) {
			p.flows[to] = append(p.flows[to], from)
		}
	}
	put := func(target, source ast.Expr) {
		if name := LastName(target); name != nil {
			add(p.Variable(name), flow{argument: argument{written: source}})
		}
	}

	var indirect []assignment
	for _, routine := range p.Routines {
		for a := range assignmentsIn(routine) {
			if a.source != nil && mayPoint(p.TypeOf(a.target)) {
				if put(a.target, a.source); isIndirect(a.target) {
					indirect = append(indirect, a)
				}
			}
		}
		for node := range nodesIn(routine) {
			switch s := node.(type) {
			case *ast.SendStmt:
				put(s.Chan, s.Value)
			case *ast.TypeSwitchStmt:
				_, guard := sidesOf(s.Assign)
				for _, clause := range s.Body.List {
					if variable, ok := p.Implicits[clause].(*types.Var); ok {
						add(variable, flow{argument: argument{written: guard[0].(*ast.TypeAssertExpr).X}})
					}
				}
			}
		}
		for _, call := range routine.calls {
			for _, callee := range p.routinesFor(call.Fun) {
				for i, a := range p.arguments(call) {
					if callee != nil && len(callee.Parameters) > 0 { // The last may be variadic.
						add(callee.Parameters[min(i, len(callee.Parameters)-1)], flow{a, routine})
					}
				}
			}
		}
	}
	for _, a := range indirect {
		for variable := range p.pointees(operandOf(ast.Unparen(a.target)), p.TypeOf(a.target), nil) {
			add(variable, flow{argument: argument{written: a.source}})
		}
	}
}

// isIndirect reports whether a target is an element or what a pointer leads to, and so may have a
// name that isn't written there.
func isIndirect(target ast.Expr) bool {
	switch ast.Unparen(target).(type) {
	case *ast.StarExpr, *ast.IndexExpr:
		return true
	}
	return false
}

// mayPoint reports whether a value of this type may hold a pointer to a word.
func mayPoint(t types.Type) bool {
	switch t := t.Underlying().(type) {
	case *types.Array:
		return mayPoint(t.Elem())
	case *types.Struct:
		for i := range t.NumFields() {
			if mayPoint(t.Field(i).Type()) {
				return true
			}
		}
		return false
	case *types.Basic:
		return t.Kind() == types.UnsafePointer
	case *types.Signature:
		return false
	}
	return true
}

// The names of what a routine may assign by way of pointers. Those that are replaced are structs and
// arrays, as for ReplacedNames.
type pointed struct{ changed, replaced []string }

// pointedBy counts the routine's function literals and the setters that it calls, even those that
// can't be followed there.
func (p *Package) pointedBy(routine *Routine) pointed {
	whole := cmp.Or(routine.Outer, routine)
	if found, isKnown := p.pointed[whole]; isKnown {
		return found
	}
	var found pointed
	code := p.withSetters(whole)
	for part := range code {
		for a := range assignmentsIn(part) {
			if !isIndirect(a.target) {
				continue
			}
			t := p.TypeOf(a.target)
			for variable, isCast := range p.pointees(operandOf(ast.Unparen(a.target)), t, code) {
				isOwnName := LastName(a.target) != nil && p.Variable(LastName(a.target)) == variable
				if isOwnName || !isVisible(variable, whole) {
					continue
				}
				if found.changed = append(found.changed, variable.Name()); isCast || IsAggregate(t) && !isReading(a.source) {
					found.replaced = append(found.replaced, variable.Name())
				}
			}
		}
	}
	p.pointed[whole] = found
	return found
}

func isVisible(variable *types.Var, routine *Routine) bool {
	return variable.IsField() || variable.Parent() == variable.Pkg().Scope() || routine.Owns(variable)
}

func (p *Package) withSetters(whole *Routine) map[*Routine]bool {
	found := map[*Routine]bool{}
	for waiting := slices.Clone(p.withLiterals(whole)); len(waiting) > 0; waiting = waiting[1:] {
		if found[waiting[0]] {
			continue
		}
		found[waiting[0]] = true
		for _, call := range waiting[0].calls {
			if callee := p.declared[p.callee(call)]; callee != nil && !p.postponed[call] && p.isSetter(callee) {
				waiting = append(waiting, callee)
			}
		}
	}
	return found
}

// pointees returns the last name of each path where a pointer, a slice or a map may lead to a value
// of type t, and for each whether that's by way of unsafe. Only these callers' arguments count.
func (p *Package) pointees(pointer ast.Expr, t types.Type, callers map[*Routine]bool) map[*types.Var]bool {
	r := trail{p, t, callers, map[*types.Var]bool{}, map[stop]bool{}}
	r.value(pointer, false)
	return r.found
}

// A trail leads back from a pointer to where it was made.
type trail struct {
	*Package
	wanted  types.Type
	callers map[*Routine]bool
	found   map[*types.Var]bool
	seen    map[stop]bool
}

type stop struct {
	of     any // A variable or a routine.
	isCast bool
}

func (r trail) isNew(of any, isCast bool) bool {
	wasSeen := r.seen[stop{of, isCast}]
	r.seen[stop{of, isCast}] = true
	return !wasSeen
}

// value looks at all that the pointers in e may come from.
func (r trail) value(e ast.Expr, isCast bool) {
	if !mayPoint(r.TypeOf(e)) {
		return
	}
	isCast = isCast || r.TypeOf(e) == types.Typ[types.UnsafePointer]
	if name := LastName(e); name != nil && r.Variable(name) != nil {
		if r.note(r.Variable(name), r.TypeOf(e), isCast); !mayPoint(r.Variable(name).Type()) {
			return // It's an address, and leads no further.
		}
	}
	switch e := e.(type) {
	case *ast.CompositeLit:
		for _, element := range e.Elts {
			if pair, ok := element.(*ast.KeyValueExpr); ok {
				element = pair.Value
			}
			r.value(element, isCast)
		}
	case *ast.CallExpr:
		r.call(e, isCast)
	case *ast.TypeAssertExpr:
		r.value(e.X, isCast)
	default:
		// In `&s[0]` or `&find().w`, the pointer comes from further along the path.
		inner := operandOf(e)
		for inner != nil && !mayPoint(r.TypeOf(inner)) {
			inner = operandOf(inner)
		}
		if inner != nil {
			r.value(inner, isCast)
		}
	}
}

func (r trail) call(call *ast.CallExpr, isCast bool) {
	arguments := r.arguments(call)
	if r.Builtin(call) == "append" && r.isFlat(call) {
		arguments = arguments[:1] // The others are copied.
	}
	for _, a := range arguments {
		r.argument(a, isCast)
	}
	for _, callee := range r.routinesFor(call.Fun) {
		if callee == nil || !r.isNew(callee, isCast) {
			continue
		}
		for _, result := range callee.Results {
			r.note(result, result.Type(), isCast)
		}
		for node := range nodesIn(callee) {
			if returned, ok := node.(*ast.ReturnStmt); ok {
				for _, e := range returned.Results {
					r.value(e, isCast)
				}
			}
		}
	}
}

func (p *Package) isFlat(e ast.Expr) bool {
	slice, ok := p.TypeOf(e).Underlying().(*types.Slice)
	return ok && !mayPoint(slice.Elem())
}

func (r trail) argument(a argument, isCast bool) {
	t := r.typeOfArgument(a)
	if a.adjust < 0 {
		t = types.NewPointer(t)
	}
	if len(a.embedded) > 0 {
		r.note(a.embedded[len(a.embedded)-1], t, isCast)
	} else if name := LastName(a.written); name != nil && r.Variable(name) != nil {
		r.note(r.Variable(name), t, isCast)
	}
	r.value(a.written, isCast)
}

// note is for a value of type t, whose path ends in this name.
func (r trail) note(name *types.Var, t types.Type, isCast bool) {
	if isCast || leadsTo(t, r.wanted) {
		r.found[name] = r.found[name] || isCast
	}
	if !r.isNew(name, isCast) {
		return
	}
	for _, each := range r.flows[name] {
		if each.caller == nil || r.callers[each.caller] {
			r.argument(each.argument, isCast)
		}
	}
}

// leadsTo reports whether a value of type t has a pointer, a slice or a map that leads to the wanted
// type, with no field on the way.
func leadsTo(t, wanted types.Type) bool {
	isBeyond := false
	for seen := map[types.Type]bool{}; !seen[t]; {
		container, ok := t.Underlying().(interface{ Elem() types.Type })
		if !ok {
			break
		}
		isBeyond = isBeyond || !IsAggregate(t)
		seen[t], t = true, container.Elem()
		if isBeyond && types.IdenticalIgnoreTags(t.Underlying(), wanted.Underlying()) {
			return true
		}
	}
	return false
}
