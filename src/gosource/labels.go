// Finds labels, and which of them a goto names.

package gosource

import (
	"go/ast"
	"go/token"
	"go/types"
)

// Labeled returns the statement that a label is on.
func (p *Package) Labeled(label *ast.Ident) ast.Stmt { return p.labeled[p.ObjectOf(label)] }

// IsGotoTarget reports whether any goto names the label.
func (p *Package) IsGotoTarget(label *ast.Ident) bool { return p.jumpedTo[p.ObjectOf(label)] }

func (p *Package) findLabels() {
	p.labeled, p.jumpedTo = map[types.Object]ast.Stmt{}, map[types.Object]bool{}
	for _, file := range p.Syntax {
		for node := range ast.Preorder(file) {
			switch s := node.(type) {
			case *ast.LabeledStmt:
				p.labeled[p.Defs[s.Label]] = s.Stmt
			case *ast.BranchStmt:
				if s.Tok == token.GOTO {
					p.jumpedTo[p.Uses[s.Label]] = true
				}
			}
		}
	}
}
