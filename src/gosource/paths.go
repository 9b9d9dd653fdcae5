// Basic questions about paths, such as b.regs[i], that only go by how they're written.

package gosource

import (
	"go/ast"
	"go/token"
)

// IsPlainPath reports whether e is a name, followed by nothing but field names.
func IsPlainPath(e ast.Expr) bool {
	if field, ok := e.(*ast.SelectorExpr); ok {
		return IsPlainPath(field.X)
	}
	_, ok := e.(*ast.Ident)
	return ok
}

// LastName returns the variable or the field that a path ends in, or nil.
func LastName(e ast.Expr) *ast.Ident {
	switch e := ast.Unparen(e).(type) {
	case *ast.Ident:
		return e
	case *ast.SelectorExpr:
		return e.Sel
	case *ast.IndexExpr:
		return LastName(e.X)
	case *ast.SliceExpr:
		return LastName(e.X)
	case *ast.StarExpr:
		return LastName(e.X)
	case *ast.UnaryExpr:
		if e.Op == token.AND {
			return LastName(e.X)
		}
	}
	return nil
}

// NamesIn returns the variable and the fields that a path goes through, in order.
func NamesIn(e ast.Expr) []string {
	last := LastName(e)
	if last == nil {
		return nil
	}
	for node := range ast.Preorder(e) {
		if field, ok := node.(*ast.SelectorExpr); ok && field.Sel == last {
			return append(NamesIn(field.X), last.Name)
		}
	}
	return []string{last.Name}
}

// operandOf returns what the last step of a path is taken from, or nil.
func operandOf(e ast.Expr) ast.Expr {
	switch e := e.(type) {
	case *ast.ParenExpr:
		return e.X
	case *ast.SelectorExpr:
		return e.X
	case *ast.IndexExpr:
		return e.X
	case *ast.SliceExpr:
		return e.X
	case *ast.StarExpr:
		return e.X
	case *ast.UnaryExpr:
		return e.X
	}
	return nil
}
