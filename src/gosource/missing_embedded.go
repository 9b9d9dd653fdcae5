// Lets code be checked though its types embed one from a package that wasn't loaded.

package gosource

import (
	"go/ast"
	"go/token"
	"go/types"
	"slices"
)

// selectUnloaded finds each `b.Write` that may name a member of an embedded type which wasn't loaded.
// It returns the positions of those names, and makes each `b.Port.Write` for the next check if it can.
func (p *Package) selectUnloaded() (members map[token.Pos]bool, changedAny bool) {
	members = map[token.Pos]bool{}
	for _, file := range p.Syntax {
		for node := range ast.Preorder(file) {
			e, ok := node.(*ast.SelectorExpr)
			if !ok || isImplied(e) || p.Uses[e.Sel] != nil || !e.Sel.IsExported() || isInvalid(p.TypeOf(e.X)) {
				continue
			}
			fields, isFound := wayToUnloaded(p.TypeOf(e.X), map[types.Type]bool{})
			members[e.Sel.Pos()] = isFound
			for _, field := range fields {
				if !p.Types[e.X].IsType() {
					// It ends where b does, so that the code is still quoted as it's written.
					name := &ast.Ident{NamePos: e.X.End() - token.Pos(len(field)), Name: field}
					e.X, changedAny = &ast.SelectorExpr{X: e.X, Sel: name}, true
				}
			}
		}
	}
	return members, changedAny
}

// isImplied reports whether selectUnloaded made e.
func isImplied(e *ast.SelectorExpr) bool { return e.End() == e.X.End() }

// wayToUnloaded returns the embedded fields that lead to a type which wasn't loaded, or to an
// interface that embeds one.
func wayToUnloaded(t types.Type, seen map[types.Type]bool) (fields []string, isFound bool) {
	if t = pointee(t); isInvalid(t) || seen[t] {
		return nil, isInvalid(t)
	}
	seen[t] = true
	switch t := t.Underlying().(type) {
	case *types.Struct:
		for i := range t.NumFields() {
			if field := t.Field(i); field.Embedded() {
				if rest, ok := wayToUnloaded(field.Type(), seen); ok {
					return slices.Insert(rest, 0, field.Name()), true
				}
			}
		}
	case *types.Interface:
		for i := range t.NumEmbeddeds() {
			if _, ok := wayToUnloaded(t.EmbeddedType(i), seen); ok {
				return nil, true
			}
		}
	}
	return nil, false
}
