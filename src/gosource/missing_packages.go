// Finds the constants and the code that go/types gets wrong or skips, beside a package that
// wasn't loaded.

package gosource

import (
	"go/ast"
	"go/constant"
	"go/token"
	"go/types"
	"slices"
)

// untypeUnknownConstants takes away the type of each constant like `const ready uint8 = hw.Ready`,
// so that the next check treats it as it does hw.Ready. While it has a type, go/types works out
// whatever uses it, and makes up answers: its length is 0, and it's never greater than anything.
func (p *Package) untypeUnknownConstants() (foundAny bool) {
	isUnknown := func(name *ast.Ident) bool {
		c, ok := p.Defs[name].(*types.Const)
		return ok && c.Val().Kind() == constant.Unknown
	}
	for _, file := range p.Syntax {
		for node := range ast.Preorder(file) {
			spec, ok := node.(*ast.ValueSpec)
			if !ok || spec.Type == nil || !slices.ContainsFunc(spec.Names, isUnknown) {
				continue
			}
			if _, isDone := spec.Type.(*ast.BadExpr); !isDone {
				spec.Type, foundAny = &ast.BadExpr{From: spec.Type.Pos(), To: spec.Type.End()}, true
			}
		}
	}
	return foundAny
}

// findUnchecked returns the first thing in a body that could change a word, and that go/types has
// skipped. It does that beside a name that wasn't loaded, as with the values of a map's literal.
func (p *Package) findUnchecked(body *ast.BlockStmt) ast.Node {
	isLabel := map[ast.Expr]bool{}   // It names a field or a method, if anything.
	mayChange := map[ast.Expr]bool{} // It may be assigned, or have its address taken.
	for node := range ast.Preorder(body) {
		switch node := node.(type) {
		case *ast.SelectorExpr:
			isLabel[node.Sel], mayChange[ast.Unparen(node.X)] = true, true
		case *ast.KeyValueExpr:
			isLabel[node.Key] = true
		case *ast.UnaryExpr:
			mayChange[ast.Unparen(node.X)] = node.Op == token.AND
		case *ast.RangeStmt:
			mayChange[ast.Unparen(node.Key)], mayChange[ast.Unparen(node.Value)] = true, true
		case *ast.FuncLit:
			if !p.isChecked(node) {
				return node
			}
		case *ast.Ident:
			if _, isDeclared := p.Defs[node]; isDeclared || p.Uses[node] != nil || isLabel[node] {
				continue
			}
			switch _, object := p.scope.Innermost(node.Pos()).LookupParent(node.Name, node.Pos()); object.(type) {
			case *types.Var, *types.Func:
				if mayChange[node] || !isScalar(object.Type()) {
					return node
				}
			}
		}
	}
	return nil
}

func (p *Package) isChecked(literal *ast.FuncLit) bool {
	_, ok := p.TypeOf(literal).(*types.Signature)
	return ok
}
