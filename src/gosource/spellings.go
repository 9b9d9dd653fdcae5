// Gives one spelling to the ways of writing a path.

package gosource

import (
	"go/ast"
	"go/token"
)

// plain leaves out parentheses, and takes `*&x` as x.
func plain(e ast.Expr) ast.Expr {
	e = ast.Unparen(e)
	if star, ok := e.(*ast.StarExpr); ok {
		if address, ok := ast.Unparen(star.X).(*ast.UnaryExpr); ok && address.Op == token.AND {
			return plain(address.X)
		}
	}
	return e
}

// container is for what a field or an element is taken from. Go takes those through a pointer by
// itself, so `(*r).w` is r.w, and so is `(&r).w`.
func (p *Package) container(e ast.Expr) ast.Expr {
	switch e := plain(e).(type) {
	case *ast.StarExpr:
		if IsAggregate(p.TypeOf(e)) {
			return p.container(e.X)
		}
	case *ast.UnaryExpr:
		if e.Op == token.AND {
			return p.container(e.X)
		}
	}
	return plain(e)
}

// Spelling is like Text, but has just one way to write each path.
func (p *Package) Spelling(e ast.Expr) string {
	before := func(written ast.Expr) string {
		switch e := p.container(written).(type) {
		case *ast.Ident, *ast.SelectorExpr, *ast.IndexExpr:
			return p.Spelling(e)
		}
		return p.Text(written)
	}
	switch e := plain(e).(type) {
	case *ast.SelectorExpr:
		if isImplied(e) {
			return before(e.X)
		}
		return Shorten([]byte(before(e.X) + "." + e.Sel.Name))
	case *ast.IndexExpr:
		return Shorten([]byte(before(e.X) + "[" + p.Text(e.Index) + "]"))
	}
	return p.Text(plain(e))
}
