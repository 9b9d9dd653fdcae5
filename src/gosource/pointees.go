// Follows a pointer back to the names of what it may point to, since a store through it ends their
// declared widths.

package gosource

import (
	"cmp"
	"go/ast"
	"go/types"
	"slices"
)

// pointerFlows has where the package's pointers come from.
type pointerFlows struct {
	flows   map[*types.Var][]flow // See findFlows.
	hops    map[stop][]hop        // See hopsFrom.
	pointed map[*Routine]pointed  // See pointedBy.
}

// A flow is a value that's put in a variable or a field, or somewhere that it leads.
type flow struct {
	argument
	caller *Routine // It's nil unless the value is passed in a call.
}

// findFlows finds where each variable and field may get a pointer from, in any order.
func (p *Package) findFlows() {
	p.flows, p.hops, p.pointed = map[*types.Var][]flow{}, map[stop][]hop{}, map[*Routine]pointed{}
	add := func(to *types.Var, from flow) {
		if to != nil && mayPoint(to.Type()) {
			p.flows[to] = append(p.flows[to], from)
		}
	}
	put := func(target, source ast.Expr) {
		if name := LastName(target); name != nil {
			add(p.Variable(name), flow{argument: argument{written: source}})
		}
	}

	var indirect []assignment
	for _, routine := range p.Routines {
		for a := range ownAssignments(routine) {
			if a.source != nil && mayPoint(p.TypeOf(a.target)) {
				if put(a.target, a.source); isIndirect(a.target) {
					indirect = append(indirect, a)
				}
			}
		}
		for node := range nodesIn(routine) {
			switch s := node.(type) {
			case *ast.SendStmt:
				put(s.Chan, s.Value)
			case *ast.TypeSwitchStmt:
				_, guard := sidesOf(s.Assign)
				for _, clause := range s.Body.List {
					if variable, ok := p.Implicits[clause].(*types.Var); ok {
						add(variable, flow{argument: argument{written: guard[0].(*ast.TypeAssertExpr).X}})
					}
				}
			}
		}
		for _, call := range routine.calls {
			for _, callee := range p.routinesFor(call.Fun) {
				for i, a := range p.arguments(call) {
					if callee != nil && len(callee.Parameters) > 0 { // The last may be variadic.
						add(callee.Parameters[min(i, len(callee.Parameters)-1)], flow{a, routine})
					}
				}
			}
		}
	}
	for _, a := range indirect {
		for variable := range p.pointees(operandOf(ast.Unparen(a.target)), p.TypeOf(a.target)) {
			add(variable, flow{argument: argument{written: a.source}})
			delete(p.hops, stop{name: variable}) // They were found without this flow.
			delete(p.hops, stop{name: variable, isCast: true})
		}
	}
}

// isIndirect reports whether a target is an element or what a pointer leads to, and so may have a
// name that isn't written there.
func isIndirect(target ast.Expr) bool {
	switch ast.Unparen(target).(type) {
	case *ast.StarExpr, *ast.IndexExpr:
		return true
	}
	return false
}

// mayPoint reports whether a value of this type may hold a pointer to a word.
func mayPoint(t types.Type) bool {
	switch t := t.Underlying().(type) {
	case *types.Array:
		return mayPoint(t.Elem())
	case *types.Struct:
		for i := range t.NumFields() {
			if mayPoint(t.Field(i).Type()) {
				return true
			}
		}
		return false
	case *types.Basic:
		return t.Kind() == types.UnsafePointer
	case *types.Signature:
		return false
	}
	return true
}

// The names of what a routine may assign by way of pointers. Those that are replaced are structs and
// arrays, as for ReplacedNames.
type pointed struct{ changed, replaced []string }

// pointedBy counts the routine's function literals and the setters that it calls, even those that
// can't be followed there.
func (p *Package) pointedBy(routine *Routine) pointed {
	whole := cmp.Or(routine.Outer, routine)
	if found, isKnown := p.pointed[whole]; isKnown {
		return found
	}
	// Assignments that are alike share a trail, so that it's only followed once.
	type kind struct {
		t          types.Type
		isReplaced bool
	}
	code, trails := p.withSetters(whole), map[kind]trail{}
	for part := range code {
		for a := range ownAssignments(part) {
			if !isIndirect(a.target) {
				continue
			}
			t := p.TypeOf(a.target)
			k := kind{t, IsAggregate(t) && !isReading(a.source)}
			r, isBegun := trails[k]
			if !isBegun {
				r = p.newTrail(t, code)
				trails[k] = r
			}
			if name := LastName(a.target); name != nil {
				r.own = p.Variable(name)
			}
			r.follow(operandOf(ast.Unparen(a.target)))
		}
	}
	var found pointed
	for k, r := range trails {
		for variable, isCast := range r.found {
			if !isVisible(variable, whole) {
				continue
			}
			if found.changed = append(found.changed, variable.Name()); isCast || k.isReplaced {
				found.replaced = append(found.replaced, variable.Name())
			}
		}
	}
	p.pointed[whole] = found
	return found
}

func isVisible(variable *types.Var, routine *Routine) bool {
	return variable.IsField() || variable.Parent() == variable.Pkg().Scope() || routine.Owns(variable)
}

func (p *Package) withSetters(whole *Routine) map[*Routine]bool {
	found := map[*Routine]bool{}
	for waiting := slices.Clone(p.withLiterals(whole)); len(waiting) > 0; waiting = waiting[1:] {
		if found[waiting[0]] {
			continue
		}
		found[waiting[0]] = true
		for _, call := range waiting[0].calls {
			if callee := p.declaredCallee(call); callee != nil && !p.postponed[call] && p.isSetter(callee) {
				waiting = append(waiting, callee)
			}
		}
	}
	return found
}

// A trail leads back from pointers, slices or maps to where they were made.
type trail struct {
	*Package
	wanted  types.Type
	callers map[*Routine]bool // Only their arguments count.
	own     *types.Var        // It's left out, since the assignment names it.
	// The last name of each path where they may lead to the wanted type, and whether that's by way of
	// unsafe.
	found map[*types.Var]bool
	seen  map[stop]bool
}

func (p *Package) newTrail(wanted types.Type, callers map[*Routine]bool) trail {
	return trail{p, wanted, callers, nil, map[*types.Var]bool{}, map[stop]bool{}}
}

// pointees follows one pointer, without any caller's arguments.
func (p *Package) pointees(pointer ast.Expr, wanted types.Type) map[*types.Var]bool {
	r := p.newTrail(wanted, nil)
	r.follow(pointer)
	return r.found
}

func (r trail) follow(pointer ast.Expr) {
	first := hopFinder{Package: r.Package}
	first.value(pointer, false)
	for waiting := [][]hop{first.all}; len(waiting) > 0; waiting = waiting[1:] {
		for _, each := range waiting[0] {
			if each.caller != nil && !r.callers[each.caller] {
				continue
			}
			if each.name != nil && each.name != r.own && (each.isCast || leadsTo(each.t, r.wanted)) {
				r.found[each.name] = r.found[each.name] || each.isCast
			}
			if !r.seen[each.stop] {
				r.seen[each.stop], waiting = true, append(waiting, r.hopsFrom(each.stop))
			}
		}
	}
}

// A stop on a trail is a variable or a field, or else the results of a routine.
type stop struct {
	name    *types.Var
	routine *Routine
	isCast  bool
}

// A hop is a value of type t that comes from a stop. If it's an argument, it has a caller.
type hop struct {
	stop
	t      types.Type
	caller *Routine
}

// A hopFinder collects the hops that lead back from some values.
type hopFinder struct {
	*Package
	all    []hop
	caller *Routine
}

func (p *Package) hopsFrom(from stop) []hop {
	if found, isKnown := p.hops[from]; isKnown {
		return found
	}
	r := hopFinder{Package: p}
	for _, each := range p.flows[from.name] {
		r.caller = each.caller
		r.argument(each.argument, from.isCast)
	}
	if from.routine != nil {
		r.results(from.routine, from.isCast)
	}
	p.hops[from] = r.all
	return r.all
}

// value looks at all that the pointers in e may come from.
func (r *hopFinder) value(e ast.Expr, isCast bool) {
	if !mayPoint(r.TypeOf(e)) {
		return
	}
	isCast = isCast || r.TypeOf(e) == types.Typ[types.UnsafePointer]
	if name := LastName(e); name != nil && r.Variable(name) != nil {
		if r.note(r.Variable(name), r.TypeOf(e), isCast); !mayPoint(r.Variable(name).Type()) {
			return // It's an address, and leads no further.
		}
	}
	switch e := e.(type) {
	case *ast.CompositeLit:
		for _, element := range e.Elts {
			if pair, ok := element.(*ast.KeyValueExpr); ok {
				element = pair.Value
			}
			r.value(element, isCast)
		}
	case *ast.CallExpr:
		r.call(e, isCast)
	case *ast.TypeAssertExpr:
		r.value(e.X, isCast)
	default:
		// In `&s[0]` or `&find().w`, the pointer comes from further along the path.
		inner := operandOf(e)
		for inner != nil && !mayPoint(r.TypeOf(inner)) {
			inner = operandOf(inner)
		}
		if inner != nil {
			r.value(inner, isCast)
		}
	}
}

func (r *hopFinder) call(call *ast.CallExpr, isCast bool) {
	arguments := r.arguments(call)
	if r.Builtin(call) == "append" && r.isFlat(call) {
		arguments = arguments[:1] // The others are copied.
	}
	for _, a := range arguments {
		r.argument(a, isCast)
	}
	for _, callee := range r.routinesFor(call.Fun) {
		if callee != nil {
			r.all = append(r.all, hop{stop: stop{routine: callee, isCast: isCast}, caller: r.caller})
		}
	}
}

func (r *hopFinder) results(routine *Routine, isCast bool) {
	for _, result := range routine.Results {
		r.note(result, result.Type(), isCast)
	}
	for node := range nodesIn(routine) {
		if returned, ok := node.(*ast.ReturnStmt); ok {
			for _, e := range returned.Results {
				r.value(e, isCast)
			}
		}
	}
}

func (p *Package) isFlat(e ast.Expr) bool {
	slice, ok := p.TypeOf(e).Underlying().(*types.Slice)
	return ok && !mayPoint(slice.Elem())
}

func (r *hopFinder) argument(a argument, isCast bool) {
	t := r.typeOfArgument(a)
	if a.adjust < 0 {
		t = types.NewPointer(t)
	}
	if len(a.embedded) > 0 {
		r.note(a.embedded[len(a.embedded)-1], t, isCast)
	} else if name := LastName(a.written); name != nil && r.Variable(name) != nil {
		r.note(r.Variable(name), t, isCast)
	}
	r.value(a.written, isCast)
}

// note is for a value of type t, whose path ends in this name.
func (r *hopFinder) note(name *types.Var, t types.Type, isCast bool) {
	r.all = append(r.all, hop{stop{name: name, isCast: isCast}, t, r.caller})
}

// leadsTo reports whether a value of type t has a pointer, a slice or a map that leads to the wanted
// type, with no field on the way.
func leadsTo(t, wanted types.Type) bool {
	isBeyond := false
	for seen := map[types.Type]bool{}; !seen[t]; {
		container, ok := t.Underlying().(interface{ Elem() types.Type })
		if !ok {
			break
		}
		isBeyond = isBeyond || !IsAggregate(t)
		seen[t], t = true, container.Elem()
		if isBeyond && types.IdenticalIgnoreTags(t.Underlying(), wanted.Underlying()) {
			return true
		}
	}
	return false
}
