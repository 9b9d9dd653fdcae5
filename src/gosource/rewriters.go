// Finds the routines that are given a word, and hand it back with a field replaced.

package gosource

import (
	"cmp"
	"go/ast"
	"go/token"
	"go/types"
	"slices"
)

// rewriterCache has the answers that have been worked out so far.
type rewriterCache struct {
	rewriters map[*Routine]bool          // See Rewrites.
	lost      map[*Routine]*ast.CallExpr // See lostIn.
}

func newRewriterCache() rewriterCache {
	return rewriterCache{map[*Routine]bool{}, map[*Routine]*ast.CallExpr{}}
}

// Rewrites reports whether a routine may be given a word and hand it back with a field replaced.
// Only its caller can show what that field replaced.
func (p *Package) Rewrites(routine *Routine) bool {
	if _, isKnown := p.rewriters[routine]; !isKnown {
		p.rewriters[routine] = false // This stands for any call of itself.
		p.rewriters[routine] = len(returnedWords(routine)) > 0 && p.clearsBits(routine)
	}
	return p.rewriters[routine]
}

// returnedWords returns the types that hold an integer, and are both a parameter's and a result's.
func returnedWords(routine *Routine) (found []types.Type) {
	for _, result := range routine.Results {
		t := result.Type()
		isGiven := slices.ContainsFunc(routine.Parameters, func(v *types.Var) bool { return types.Identical(v.Type(), t) })
		if isGiven && slices.ContainsFunc(partsOf(t, change{}), func(c change) bool { return c.isWord }) {
			found = append(found, t)
		}
	}
	return found
}

func (p *Package) clearsBits(routine *Routine) bool {
	for node := range nodesIn(routine) {
		switch node := node.(type) {
		case *ast.BinaryExpr:
			if p.Types[node].Value == nil && p.clears(node.Op, node.X, node.Y) {
				return true
			}
		case *ast.AssignStmt:
			if p.clears(node.Tok-token.ADD_ASSIGN+token.ADD, node.Rhs[0]) {
				return true
			}
		case *ast.CallExpr:
			if slices.ContainsFunc(p.routinesFor(node.Fun), p.Rewrites) {
				return true
			}
		}
	}
	return false
}

// clears is true of `&^ m`, `& ^m`, and `&` with a constant that has zeros between its ones.
func (p *Package) clears(op token.Token, operands ...ast.Expr) bool {
	return op == token.AND_NOT || op == token.AND && slices.ContainsFunc(operands, func(e ast.Expr) bool {
		if inverse, ok := ast.Unparen(e).(*ast.UnaryExpr); ok && inverse.Op == token.XOR {
			return true
		}
		mask := p.Types[e].Value
		if mask == nil {
			return false
		}
		ones := Pattern(mask)
		return (ones+ones&-ones)&ones != 0 // Adding the lowest one clears only the run that it begins.
	})
}

// lostIn returns a call whose word is handed back with its fields lost track of, or nil. That's the
// call itself, or one that's made by the code which it runs in place.
func (p *Package) lostIn(call *ast.CallExpr) *ast.CallExpr {
	followed, _ := p.Helper(call)
	if followed == nil {
		followed, _ = p.Setter(call)
	}
	for _, callee := range p.routinesFor(call.Fun) {
		isLost := callee != followed || callee.HasDefer || slices.ContainsFunc(returnedWords(callee), IsAggregate)
		if isLost && p.Rewrites(callee) && !p.postponed[call] {
			return call
		}
	}
	if _, isKnown := p.lost[followed]; followed != nil && !isKnown {
		var first *ast.CallExpr
		for _, inner := range followed.calls {
			first = cmp.Or(first, p.lostIn(inner))
		}
		p.lost[followed] = first
	}
	return p.lost[followed]
}
