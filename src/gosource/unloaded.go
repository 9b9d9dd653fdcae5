package gosource

import (
	"go/ast"
	"go/constant"
	"go/types"
	"slices"
)

// untypeUnknownConstants takes away the type of each constant like `const ready uint8 = hw.Ready`,
// so that the next check treats it as it does hw.Ready. While it has a type, go/types works out
// whatever uses it, and makes up answers: its length is 0, and it's never greater than anything.
func (p *Package) untypeUnknownConstants() (foundAny bool) {
	isUnknown := func(name *ast.Ident) bool {
		c, ok := p.Defs[name].(*types.Const)
		return ok && c.Val().Kind() == constant.Unknown
	}
	for _, file := range p.Syntax {
		for node := range ast.Preorder(file) {
			spec, ok := node.(*ast.ValueSpec)
			if !ok || spec.Type == nil || !slices.ContainsFunc(spec.Names, isUnknown) {
				continue
			}
			if _, isDone := spec.Type.(*ast.BadExpr); !isDone {
				spec.Type, foundAny = &ast.BadExpr{From: spec.Type.Pos(), To: spec.Type.End()}, true
			}
		}
	}
	return foundAny
}
