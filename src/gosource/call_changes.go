// Works out what a call that isn't followed may change, and whether that's a word being packed.

package gosource

import (
	"go/ast"
	"go/token"
	"maps"
	"slices"
)

// callChanges has what each routine may change. All but the first are filled in as they're asked for.
type callChanges struct {
	possible map[*Routine]changes  // See findPossible.
	hidden   map[*Routine][]hidden // See hiddenBy.
	called   map[*Routine]called   // See calledBy.
	work     map[*Routine]work     // See computedBy.
}

// FirstUnfollowedCall returns the first call that may change a word that's being packed, in code of the
// package's own that isn't traced in place. If that's in a setter, inner is the call there. Failing
// that, it returns the first that leads to an Or or an And of sync/atomic, which is then inner.
func (p *Package) FirstUnfollowedCall(routine *Routine) (call, inner *ast.CallExpr) {
	for _, call := range routine.calls {
		for _, hidden := range p.hiddenIn(call, routine) {
			if p.isPacking(hidden.changes, routine) {
				return call, hidden.call
			}
		}
		if lost := p.lostIn(call); lost != nil {
			return call, lost
		}
	}
	for _, call := range routine.calls {
		if atomic := p.atomicIn(call); atomic != nil {
			return call, atomic
		}
	}
	return nil, nil
}

// Packs reports whether a setter's call would be one of those, if it weren't followed after all.
func (p *Package) Packs(call *ast.CallExpr, routine *Routine) bool {
	return p.isPacking(p.possibleIn(call, routine), routine)
}

// NamesChangedByCalls returns the last name of each word that the package's own code may change during
// the routine's calls, however deep.
func (p *Package) NamesChangedByCalls(routine *Routine) []string {
	names, isReached := map[string]bool{}, make([]bool, len(p.Routines))
	for waiting := []*Routine{routine}; len(waiting) > 0; waiting = waiting[1:] {
		next := p.calledBy(waiting[0])
		for _, name := range next.names {
			names[name] = true
		}
		for _, callee := range next.routines {
			if !isReached[callee.Index] {
				isReached[callee.Index], waiting = true, append(waiting, callee)
			}
		}
	}
	return slices.Collect(maps.Keys(names))
}

// The routines that one routine may run, if they may change a word, and the names of the words that
// it assigns or lends to them.
type called struct {
	routines []*Routine
	names    []string
}

func (p *Package) calledBy(routine *Routine) called {
	if found, isKnown := p.called[routine]; isKnown {
		return found
	}
	found := called{names: append(p.outlasting(p.assignedBy(routine), routine).names(), p.pointedBy(routine).changed...)}
	for _, call := range routine.calls {
		before := len(found.routines)
		for _, e := range append([]ast.Expr{call.Fun}, call.Args...) {
			for _, callee := range p.routinesFor(e) {
				if len(p.possible[callee]) > 0 || p.atomics[callee] != nil {
					found.routines = append(found.routines, callee)
				}
			}
		}
		mayChange := len(found.routines) > before || p.isAtomic(call)
		for _, a := range p.arguments(call) {
			isLent := mayChange && (a.adjust < 0 || p.HoldsPlaces(p.TypeOf(a.written)))
			if name := LastName(a.written); isLent && name != nil {
				found.names = append(found.names, name.Name)
			}
			if t := innermost(p.TypeOf(a.written)); isLent && isScalar(t) {
				for variable := range p.pointees(a.written, t) {
					found.names = append(found.names, variable.Name())
				}
			}
		}
	}
	p.called[routine] = found
	return found
}

// isPacking is the one rule. A word is being packed if bit operators may go into a change to it, or
// if the routine assigns or declares it too, and either of them does more than set or count.
func (p *Package) isPacking(hidden changes, routine *Routine) bool {
	for c := range hidden {
		if c.work == packs || c.work == computes && p.isPrivate(c.reach, routine) {
			return true
		}
		for own := range p.tracedChanges(routine) {
			if own.isWord && c.mayMeet(own) && max(c.work, own.work) > setsOrCounts {
				return true
			}
		}
	}
	return false
}

// What goes into a change.
type work int

const (
	setsOrCounts work = iota // A constant, ++ or --.
	computes
	packs // It's computed by a routine that uses bit operators.
)

func (p *Package) workOf(a assignment, routine *Routine) work {
	if a.source == nil || !a.isUpdate && (p.Types[a.source].Value != nil || p.IsNewZero(a.source)) {
		return setsOrCounts
	}
	return p.computedBy(routine)
}

func (p *Package) computedBy(routine *Routine) work {
	if _, isKnown := p.work[routine]; !isKnown {
		p.work[routine] = computes
		for node := range nodesIn(routine) {
			switch node := node.(type) {
			case *ast.BinaryExpr:
				if isBitOperator(node.Op) && p.Types[node].Value == nil {
					p.work[routine] = packs
				}
			case *ast.AssignStmt:
				if isBitOperator(node.Tok - token.ADD_ASSIGN + token.ADD) {
					p.work[routine] = packs
				}
			case *ast.CallExpr:
				if helper, _ := p.Helper(node); helper != nil {
					p.work[routine] = max(p.computedBy(helper), p.work[routine])
				}
			}
		}
	}
	return p.work[routine]
}

func isBitOperator(op token.Token) bool {
	return op == token.OR || op == token.XOR || op == token.AND || op == token.AND_NOT || op == token.SHL
}

// The changes that one unfollowed call may make.
type hidden struct {
	call    *ast.CallExpr
	changes changes
}

// hiddenIn is for the call itself, or if that's a setter's, for the calls that it makes.
func (p *Package) hiddenIn(call *ast.CallExpr, caller *Routine) []hidden {
	setter, _ := p.Setter(call)
	if setter == nil {
		return []hidden{{call, p.possibleIn(call, caller)}}
	}
	found := []hidden{{call, p.handedOver(call, caller)}}
	for _, inside := range p.hiddenBy(setter) {
		seen := changes{}
		p.seenFrom(seen, setter, inside.changes, p.arguments(call))
		found = append(found, hidden{inside.call, seen})
	}
	return found
}

// hiddenBy has each change only once, and leaves out what the routine's callers can't see.
func (p *Package) hiddenBy(routine *Routine) []hidden {
	if _, isKnown := p.hidden[routine]; !isKnown {
		var found []hidden
		listed := changes{}
		for _, call := range routine.calls {
			for _, h := range p.hiddenIn(call, routine) {
				h.changes = p.outlasting(h.changes, routine)
				maps.DeleteFunc(h.changes, func(c change, _ bool) bool { return listed[c] })
				if len(h.changes) > 0 {
					found = append(found, h)
					maps.Copy(listed, h.changes)
				}
			}
		}
		p.hidden[routine] = found
	}
	return p.hidden[routine]
}

// possibleIn returns all that the package's own code may change during a call.
func (p *Package) possibleIn(call *ast.CallExpr, caller *Routine) changes {
	found := p.handedOver(call, caller)
	for _, callee := range p.routinesFor(call.Fun) {
		var arguments []argument
		if p.callee(call) != nil || callee.Outer != nil {
			arguments = p.arguments(call) // A method value has its receiver already.
		}
		p.addPossible(found, callee, arguments, caller)
	}
	return found
}

// handedOver is for the functions that are passed in a call, since it may well run them.
func (p *Package) handedOver(call *ast.CallExpr, caller *Routine) changes {
	found := changes{}
	if p.Builtin(call) == "" && !p.Types[call.Fun].IsType() {
		for _, e := range call.Args {
			for _, callee := range p.routinesFor(e) {
				p.addPossible(found, callee, nil, caller)
			}
		}
	}
	return found
}

func (p *Package) addPossible(found changes, callee *Routine, arguments []argument, caller *Routine) {
	made := p.possible[callee]
	if outer := callee.Outer; outer != nil && outer != caller && outer != caller.Outer {
		made = p.outlasting(made, outer) // Another function's locals are nothing to this one.
	}
	p.seenFrom(found, callee, made, arguments)
}

// findPossible works out what each routine may change, by whatever it may run.
func (p *Package) findPossible() {
	p.callChanges = callChanges{map[*Routine]changes{}, map[*Routine][]hidden{}, map[*Routine]called{}, map[*Routine]work{}}
	for _, routine := range p.Routines {
		p.possible[routine] = changes{}
		p.mayChange(routine, p.assignedBy(routine))
	}
	for hasGrown := true; hasGrown; {
		hasGrown = false
		for _, routine := range p.Routines {
			for _, call := range routine.calls {
				hasGrown = p.mayChange(routine, p.possibleIn(call, routine)) || hasGrown
			}
		}
	}
}

// No other change matters beside this one.
var packsAnything = change{isWord: true, work: packs}

// mayChange keeps only what isPacking looks at, since a large package has a great many changes.
func (p *Package) mayChange(routine *Routine, found changes) (hasGrown bool) {
	known := p.possible[routine]
	for c := range p.outlasting(found, routine) {
		if c.name = ""; c.work == computes {
			c.work = p.computedBy(routine) // It may be storing what this one has packed.
		}
		if c.work == packs {
			c.spot = anywhere
		}
		if c.root == nil || c.root.Parent() == c.root.Pkg().Scope() {
			c.reach = reach{}
		}
		if c.isWord && !known[c] && !known[packsAnything] {
			if c == packsAnything {
				clear(known)
			}
			known[c], hasGrown = true, true
		}
	}
	return hasGrown
}
