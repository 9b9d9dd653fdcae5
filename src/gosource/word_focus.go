// Serves only --word, by standing in for a word where there's none.

package gosource

import (
	"go/ast"
	"go/types"
)

// A Focus answers the questions that depend on which word's layout is wanted. A *Word is one.
type Focus interface {
	Declaration() *types.Var
	Setter(call *ast.CallExpr) (*Routine, []ast.Expr)
	Access(e ast.Expr) Access
	Passed(call *ast.CallExpr, i int) Access
	ValueIn(literal *ast.CompositeLit) ast.Expr
	Packer(e ast.Expr) ast.Node
	PackerOf(variable *types.Var) ast.Node
}

// NoWord is the Focus of the usual report. No code means the word, and the setters are the package's.
type NoWord struct{ *Package }

func (NoWord) Declaration() *types.Var            { return nil }
func (NoWord) Access(ast.Expr) Access             { return Access{} }
func (NoWord) Passed(*ast.CallExpr, int) Access   { return Access{} }
func (NoWord) ValueIn(*ast.CompositeLit) ast.Expr { return nil }
func (NoWord) Packer(ast.Expr) ast.Node           { return nil }
func (NoWord) PackerOf(*types.Var) ast.Node       { return nil }
