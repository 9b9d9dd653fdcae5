// Decides which calls are of setters, which change a word and are traced in place.

package gosource

import (
	"go/ast"
	"go/types"
	"maps"
	"slices"
)

// Setter returns the routine that a call runs, if that changes or rewrites a word and can be traced
// in place. It also returns the call's arguments, with any receiver first.
func (p *Package) Setter(call *ast.CallExpr) (*Routine, []ast.Expr) {
	routine, arguments := p.declaredCallee(call), p.arguments(call)
	if routine == nil || p.postponed[call] || len(arguments) != len(routine.Parameters) || !p.isSetter(routine) {
		return nil, nil
	}

	// Each word has to be the caller's, or it would be traced apart under the setter's name for it.
	isTied := map[*types.Var]bool{}
	for i, parameter := range routine.Parameters {
		_, isTied[parameter] = p.refer(call, routine, i)
	}
	for c := range p.changesOf(routine) {
		if c.isWord && (c.root == nil || routine.Owns(c.root) && !isTied[c.root]) {
			return nil, nil
		}
	}
	return routine, asWritten(arguments)
}

func (p *Package) isSetter(routine *Routine) bool {
	if _, isKnown := p.setters[routine]; !isKnown {
		p.setters[routine] = p.canBeFollowed(routine) && (p.changesWord(routine) || p.Rewrites(routine) && !p.isPure(routine))
	}
	return p.setters[routine]
}

func (p *Package) changesWord(routine *Routine) bool {
	return slices.ContainsFunc(slices.Collect(maps.Keys(p.changesOf(routine))), func(c change) bool { return c.isWord })
}

func (p *Package) canBeFollowed(routine *Routine) bool {
	for _, variable := range slices.Concat(routine.Parameters, routine.Results) {
		if isScalar(variable.Type()) && p.Escapes(variable) {
			return false // It has no slot to be passed in.
		}
	}
	return !p.ImportsUnsafe && !p.mayCall(routine, routine, map[*Routine]bool{})
}

func (p *Package) mayCall(from, to *Routine, seen map[*Routine]bool) bool {
	for _, call := range from.calls {
		if next := p.declaredCallee(call); next != nil && !seen[next] {
			if seen[next] = true; next == to || p.mayCall(next, to, seen) {
				return true
			}
		}
	}
	return false
}

// changesOf returns what's seen to change for a caller that follows the routine.
func (p *Package) changesOf(routine *Routine) changes {
	if p.lasting[routine] == nil {
		p.lasting[routine] = p.outlasting(p.tracedChanges(routine), routine)
	}
	return p.lasting[routine]
}

// tracedChanges returns the changes that the routine and its setters make.
func (p *Package) tracedChanges(routine *Routine) changes {
	if p.traced[routine] == nil {
		found := p.assignedBy(routine)
		maps.Copy(found, p.setterChanges(routine))
		p.traced[routine] = found
	}
	return p.traced[routine]
}

func (p *Package) setterChanges(routine *Routine) changes {
	found := changes{}
	for _, call := range routine.calls {
		if setter, _ := p.Setter(call); setter != nil {
			p.seenFrom(found, setter, p.changesOf(setter), p.arguments(call))
		}
	}
	return found
}

// effects holds what's been worked out about the memory that each routine changes.
type effects struct {
	postponed map[*ast.CallExpr]bool // The calls of go and defer statements.
	borrowed  map[*types.Var]int     // See outsideDepth.
	varying   map[*types.Var]bool
	sources   map[*types.Var][]ast.Expr // See findSources.
	flows     map[*types.Var][]flow
	hops      map[stop][]hop
	pointed   map[*Routine]pointed

	setters, rewriters        map[*Routine]bool
	traced, lasting, possible map[*Routine]changes
	lost                      map[*Routine]*ast.CallExpr // See lostIn.
	atomics                   map[*Routine]*ast.CallExpr // See atomicIn.
	hidden                    map[*Routine][]hidden
	called                    map[*Routine]called
	work                      map[*Routine]work

	functionValues []ast.Expr
	firstValues    map[*types.Var]ast.Expr
	firstHolders   map[ast.Expr]*types.Var
	passedOn       map[types.Object]bool // It's used other than by being called.

	loans        map[*types.Var]int // How many of its escapes are only loans.
	lentToSetter map[*types.Var]bool
	returning    map[*types.Var]bool // See givesBack.
}

func (p *Package) findEffects() {
	p.postponed, p.borrowed, p.varying = map[*ast.CallExpr]bool{}, map[*types.Var]int{}, map[*types.Var]bool{}
	p.traced, p.lasting, p.possible = map[*Routine]changes{}, map[*Routine]changes{}, map[*Routine]changes{}
	p.setters, p.hidden, p.work = map[*Routine]bool{}, map[*Routine][]hidden{}, map[*Routine]work{}
	p.called, p.rewriters, p.lost = map[*Routine]called{}, map[*Routine]bool{}, map[*Routine]*ast.CallExpr{}
	p.firstValues, p.firstHolders, p.passedOn = map[*types.Var]ast.Expr{}, map[ast.Expr]*types.Var{}, map[types.Object]bool{}
	p.sources = map[*types.Var][]ast.Expr{}
	for _, routine := range p.Routines {
		routine.calls = callsIn(routine)
		p.findBorrowed(routine)
		p.findVarying(routine)
		p.findSources(routine)
		p.findFunctionValues(routine)
		for node := range nodesIn(routine) {
			switch s := node.(type) {
			case *ast.DeferStmt:
				p.postponed[s.Call] = true
			case *ast.GoStmt:
				p.postponed[s.Call] = true
			}
		}
	}
	p.findPossible()
	p.findLoans()
	p.findAtomics()
	p.findFlows()
}
