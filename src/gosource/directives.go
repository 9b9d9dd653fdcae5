// Finds the //bits: comments.

package gosource

import (
	"go/ast"
	"go/token"
	"strings"
)

// A Directive is a comment that declares widths, or names fields.
type Directive struct {
	Pos      token.Pos
	Text     string        // What follows its keyword, such as "//bits:width".
	Function *ast.FuncDecl // The function that it's above or inside, if any.
}

// Directives also accepts a space after the slashes, since that's an easy slip to make.
func (p *Package) Directives(keyword string) []Directive {
	var directives []Directive
	for _, file := range p.Syntax {
		for _, group := range file.Comments {
			for _, comment := range group.List {
				text := strings.TrimLeft(strings.TrimPrefix(comment.Text, "//"), " \t")
				if rest, ok := strings.CutPrefix(text, keyword); ok {
					directives = append(directives, Directive{comment.Pos(), rest, owner(file, group)})
				}
			}
		}
	}
	return directives
}

func owner(file *ast.File, group *ast.CommentGroup) *ast.FuncDecl {
	for _, decl := range file.Decls {
		function, ok := decl.(*ast.FuncDecl)
		if ok && (function.Doc == group || function.Pos() <= group.Pos() && group.Pos() < function.End()) {
			return function
		}
	}
	return nil
}
