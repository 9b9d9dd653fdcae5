// Serves only --word, as all the word_ files do. This one finds the word, and the code that names it.

package gosource

import (
	"fmt"
	"go/ast"
	"go/types"
	"slices"
	"strings"
)

// A Word is an integer whose layout is wanted: a package variable, or a field of a struct type in
// every value of that type.
type Word struct {
	*Package
	Writers map[*Routine]bool // Those that may store it, also by the functions that they call.

	declaration *types.Var
	owner       types.Type // It's nil for a package variable.
	parents     map[ast.Node]ast.Node
	routines    map[ast.Node]*Routine // By their bodies, or the specs of initializers.
	follows     map[*Routine]bool

	parameters map[*types.Var]bool
	holders    map[*types.Var]bool // See findHolders.

	packers
}

// FindWord takes a name such as reg or Dev.status.
func (p *Package) FindWord(name string) (*Word, error) {
	declared, owner := p.lookUpWord(name)
	if declared == nil {
		return nil, fmt.Errorf("--word: %s isn't an integer that's a package variable or a struct type's field", name)
	}
	w := &Word{Package: p, declaration: declared, owner: owner, follows: map[*Routine]bool{}}
	w.findParents()
	w.findHolders()
	w.findWriters()
	w.findPackers()
	return w, nil
}

// Declaration returns the package variable or the field.
func (w *Word) Declaration() *types.Var { return w.declaration }

// WordNames returns each name that FindWord accepts.
func (p *Package) WordNames() []string {
	names := p.scope.Names()
	for _, name := range p.scope.Names() {
		fields, ok := p.scope.Lookup(name).Type().Underlying().(*types.Struct)
		for i := 0; ok && i < fields.NumFields(); i++ {
			names = append(names, name+"."+fields.Field(i).Name())
		}
	}
	return slices.DeleteFunc(names, func(name string) bool {
		declared, _ := p.lookUpWord(name)
		return declared == nil
	})
}

func (p *Package) lookUpWord(name string) (declared *types.Var, owner types.Type) {
	first, fieldName, isField := strings.Cut(name, ".")
	object := p.scope.Lookup(first)
	if !isField {
		declared, _ = object.(*types.Var)
	} else if _, isType := object.(*types.TypeName); isType {
		owner = origin(object.Type())
		fields, ok := owner.Underlying().(*types.Struct)
		for i := 0; ok && i < fields.NumFields(); i++ {
			if fields.Field(i).Name() == fieldName {
				declared = fields.Field(i)
			}
		}
	}
	if declared == nil || declared.Name() == "_" || declared.Pkg() != object.Pkg() || !isInteger(declared.Type()) {
		return nil, nil
	}
	return declared, owner
}

// The field's own object isn't enough to go by, since `type B A` gives B the fields of A.
func (w *Word) isOwner(t types.Type) bool {
	return w.owner != nil && types.Identical(origin(t), w.owner)
}

func (w *Word) findParents() {
	w.parents, w.routines = map[ast.Node]ast.Node{}, map[ast.Node]*Routine{}
	for _, routine := range w.Routines {
		if routine.node != nil {
			w.routines[routine.Body] = routine
		} else {
			w.routines[routine.Body.List[0].(*ast.DeclStmt).Decl.(*ast.GenDecl).Specs[0]] = routine
		}
	}
	for _, file := range w.Syntax {
		var around []ast.Node
		ast.Inspect(file, func(node ast.Node) bool {
			if node == nil {
				around = around[:len(around)-1]
				return false
			}
			if len(around) > 0 {
				w.parents[node] = around[len(around)-1]
			}
			around = append(around, node)
			return true
		})
	}
}

// user returns the node that e is a part of, other than parentheses, and that part.
func (w *Word) user(e ast.Expr) (ast.Node, ast.Expr) {
	if parentheses, ok := w.parents[e].(*ast.ParenExpr); ok {
		return w.user(parentheses)
	}
	return w.parents[e], e
}

// isNamed reports whether e is the word, and ends in its name.
func (w *Word) isNamed(e ast.Expr) bool {
	switch e := plain(e).(type) {
	case *ast.Ident:
		return w.owner == nil && w.Variable(e) == w.declaration
	case *ast.SelectorExpr:
		return e.Sel.Name == w.declaration.Name() && w.Selections[e] != nil && w.isOwner(pointee(w.typeOfArgument(w.holder(e))))
	}
	return false
}

// ValueIn returns the value that a struct literal gives the word, or nil.
func (w *Word) ValueIn(literal *ast.CompositeLit) ast.Expr {
	if !w.isOwner(pointee(w.TypeOf(literal))) {
		return nil
	}
	for i, element := range literal.Elts {
		name := w.owner.Underlying().(*types.Struct).Field(i).Name()
		if pair, ok := element.(*ast.KeyValueExpr); ok {
			name, element = pair.Key.(*ast.Ident).Name, pair.Value
		}
		if name == w.declaration.Name() {
			return element
		}
	}
	return nil
}

func (w *Word) isAssigned(e ast.Expr) bool {
	user, part := w.user(e)
	targets, sources := sidesOf(user)
	if _, isDeclaration := user.(*ast.ValueSpec); isDeclaration && sources == nil {
		return false
	}
	return slices.Contains(targets, part)
}

// Code is a node, and the routine that it's in.
type Code struct {
	ast.Node
	Routine *Routine
}

// allCode includes the function literals that weren't checked, and so are no routines.
func (w *Word) allCode(yield func(Code) bool) {
	for _, routine := range w.Routines {
		ast.Inspect(routine.Body, func(node ast.Node) bool {
			literal, _ := node.(*ast.FuncLit)
			return node != nil && yield(Code{node, routine}) && w.literals[literal] == nil
		})
	}
}

func (w *Word) routineAt(node ast.Node) *Routine {
	for ; w.routines[node] == nil; node = w.parents[node] {
	}
	return w.routines[node]
}

func (w *Word) statementAt(node ast.Node) ast.Node {
	switch node.(type) {
	case ast.Stmt, *ast.ValueSpec:
		return node
	}
	return w.statementAt(w.parents[node])
}
