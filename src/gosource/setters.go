// Decides which calls are of setters, which change a word and are traced in place.

package gosource

import (
	"go/ast"
	"go/types"
	"maps"
	"slices"
)

// setterCache has the answers that have been worked out so far.
type setterCache struct {
	setters map[*Routine]bool    // See isSetter.
	traced  map[*Routine]changes // See tracedChanges.
	lasting map[*Routine]changes // See changesOf.
}

func newSetterCache() setterCache {
	return setterCache{map[*Routine]bool{}, map[*Routine]changes{}, map[*Routine]changes{}}
}

// Setter returns the routine that a call runs, if that changes or rewrites a word and can be traced
// in place. It also returns the call's arguments, with any receiver first.
func (p *Package) Setter(call *ast.CallExpr) (*Routine, []ast.Expr) {
	routine, arguments := p.declaredCallee(call), p.arguments(call)
	if routine == nil || p.postponed[call] || len(arguments) != len(routine.Parameters) || !p.isSetter(routine) {
		return nil, nil
	}

	// Each word has to be the caller's, or it would be traced apart under the setter's name for it.
	isTied := map[*types.Var]bool{}
	for i, parameter := range routine.Parameters {
		_, isTied[parameter] = p.refer(call, routine, i)
	}
	for c := range p.changesOf(routine) {
		if c.isWord && (c.root == nil || routine.Owns(c.root) && !isTied[c.root]) {
			return nil, nil
		}
	}
	return routine, asWritten(arguments)
}

func (p *Package) isSetter(routine *Routine) bool {
	if _, isKnown := p.setters[routine]; !isKnown {
		p.setters[routine] = p.canBeFollowed(routine) && (p.changesWord(routine) || p.Rewrites(routine) && !p.isPure(routine))
	}
	return p.setters[routine]
}

func (p *Package) changesWord(routine *Routine) bool {
	return slices.ContainsFunc(slices.Collect(maps.Keys(p.changesOf(routine))), func(c change) bool { return c.isWord })
}

func (p *Package) canBeFollowed(routine *Routine) bool {
	for _, variable := range slices.Concat(routine.Parameters, routine.Results) {
		if isScalar(variable.Type()) && p.Escapes(variable) {
			return false // It has no slot to be passed in.
		}
	}
	return !p.ImportsUnsafe && !p.mayCall(routine, routine, map[*Routine]bool{})
}

func (p *Package) mayCall(from, to *Routine, seen map[*Routine]bool) bool {
	for _, call := range from.calls {
		if next := p.declaredCallee(call); next != nil && !seen[next] {
			if seen[next] = true; next == to || p.mayCall(next, to, seen) {
				return true
			}
		}
	}
	return false
}

// changesOf returns what's seen to change for a caller that follows the routine.
func (p *Package) changesOf(routine *Routine) changes {
	if p.lasting[routine] == nil {
		p.lasting[routine] = p.outlasting(p.tracedChanges(routine), routine)
	}
	return p.lasting[routine]
}

// tracedChanges returns the changes that the routine and its setters make.
func (p *Package) tracedChanges(routine *Routine) changes {
	if p.traced[routine] == nil {
		found := p.assignedBy(routine)
		maps.Copy(found, p.setterChanges(routine))
		p.traced[routine] = found
	}
	return p.traced[routine]
}

func (p *Package) setterChanges(routine *Routine) changes {
	found := changes{}
	for _, call := range routine.calls {
		if setter, _ := p.Setter(call); setter != nil {
			p.seenFrom(found, setter, p.changesOf(setter), p.arguments(call))
		}
	}
	return found
}
