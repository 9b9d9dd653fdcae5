package gosource

import (
	"go/ast"
	"go/types"
)

// Labeled returns the statement that a label is on.
func (p *Package) Labeled(label *ast.Ident) ast.Stmt { return p.labeled[p.ObjectOf(label)] }

func (p *Package) findLabels() {
	p.labeled = map[types.Object]ast.Stmt{}
	for _, file := range p.Syntax {
		for node := range ast.Preorder(file) {
			if s, ok := node.(*ast.LabeledStmt); ok {
				p.labeled[p.Defs[s.Label]] = s.Stmt
			}
		}
	}
}
