// Recognizes work that gives the same integer each time, such as len(b).

package gosource

import (
	"go/ast"
	"go/types"
	"slices"
)

// Formula is for an integer that isn't followed, but is the same each time that it's worked out from
// the same values. That's a length, a string's byte, an entry in a table, or a result of math/bits.
// It describes the work and its constants, and gives any path that's measured or looked into. For
// any other e, the work is "".
func (p *Package) Formula(e ast.Expr) (work string, subject ast.Expr) {
	var operands []ast.Expr
	switch e := e.(type) {
	case *ast.IndexExpr:
		if t := p.TypeOf(e.X); IsString(t) || p.isTable(t) {
			work, subject, operands = "entry", e.X, []ast.Expr{e.Index}
		}
	case *ast.CallExpr:
		if builtin := p.Builtin(e); builtin == "len" || builtin == "cap" {
			if t := p.TypeOf(e.Args[0]); IsString(t) || HasElements(t) {
				work, subject = builtin, e.Args[0]
			}
		} else if function := p.callee(e); onlyComputes(function) {
			work, operands = function.FullName(), e.Args
		}
	}
	if work == "" || !isInteger(p.TypeOf(e)) || p.HasDisturbance(e) || p.IsUnordered(e) {
		return "", nil
	}
	if root, _ := p.Path(subject); subject != nil && root == nil {
		return "", nil
	}
	for _, operand := range operands {
		if value := p.Types[operand].Value; value != nil {
			work += " " + value.ExactString()
		} else if work += " _"; !isScalar(p.TypeOf(operand)) {
			return "", nil
		}
	}
	return work, subject
}

// isTable is for a map whose entries the package neither assigns nor deletes.
func (p *Package) isTable(t types.Type) bool {
	_, isMap := t.Underlying().(*types.Map)
	isSame := func(m types.Type) bool { return types.Identical(m, t.Underlying()) }
	return isMap && !p.IsWordMap(t) && !slices.ContainsFunc(p.shrunkMaps, isSame)
}

// MayHoldSubject reports whether assigning a value of this type may change what a formula gives.
func (p *Package) MayHoldSubject(t types.Type) bool {
	return IsString(t) || p.isTable(t) || p.HoldsPlaces(t)
}
