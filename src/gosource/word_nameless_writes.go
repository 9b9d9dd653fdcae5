// Serves only --word. Finds the hidden writes in which Go's checker sees no name for the word.

package gosource

import (
	"go/ast"
	"go/token"
	"go/types"
	"regexp"
	"slices"
)

// isUnresolved reports whether go/types skipped a name that isn't another package's.
func (w *Word) isUnresolved(name *ast.Ident) bool {
	_, isDeclared := w.Defs[name]
	selector, isSelected := w.parents[name].(*ast.SelectorExpr)
	return !isDeclared && w.Uses[name] == nil && !(isSelected && w.importIn(selector) != nil)
}

// mayMeanWord goes by an unresolved name alone, unless it's plainly only read.
func (w *Word) mayMeanWord(name *ast.Ident, routine *Routine) bool {
	selector, ok := w.parents[name].(*ast.SelectorExpr)
	if !ok || selector.Sel != name {
		variable, _ := w.lookUp(name).(*types.Var)
		return routine.Unchecked != nil && (variable == w.declaration || w.holders[variable])
	}
	user, _ := w.user(selector)
	address, _ := user.(*ast.UnaryExpr)
	_, hasMethod := user.(*ast.SelectorExpr)
	mayChange := w.isAssigned(selector) || hasMethod || address != nil && address.Op == token.AND
	return w.owner != nil && name.Name == w.declaration.Name() && mayChange
}

func (p *Package) lookUp(name *ast.Ident) types.Object {
	_, object := p.scope.Innermost(name.Pos()).LookupParent(name.Name, name.Pos())
	return object
}

// mayFillStruct reports whether e may set the word, which is a field, without naming it.
func (w *Word) mayFillStruct(e ast.Expr) bool {
	switch e := e.(type) {
	case *ast.CompositeLit:
		if isInvalid(w.TypeOf(e)) {
			return len(e.Elts) > 0 && w.mayBeOfOwner(e)
		}
	case *ast.CallExpr:
		if w.Types[e.Fun].IsType() {
			return w.recasts(e)
		}
		if (w.declaration.Exported() || w.declaration.Embedded()) && w.mayWriteFields(e) {
			return true
		}
	}
	return w.isLookalike(e)
}

// mayBeOfOwner is for a literal that go/types skipped.
func (w *Word) mayBeOfOwner(literal *ast.CompositeLit) bool {
	if literal.Type != nil {
		for node := range ast.Preorder(literal.Type) {
			if name, ok := node.(*ast.Ident); ok && w.lookUp(name) != nil && w.leadsToWord(w.lookUp(name).Type(), true) {
				return true
			}
		}
		return false
	}
	outer := w.parents[literal]
	if pair, ok := outer.(*ast.KeyValueExpr); ok {
		outer = w.parents[pair]
	}
	return w.leadsToWord(w.TypeOf(outer.(ast.Expr)), true)
}

// recasts reports whether a conversion makes the struct from another type, or lets it be written as one.
func (w *Word) recasts(conversion *ast.CallExpr) bool {
	to, from := w.TypeOf(conversion), w.TypeOf(conversion.Args[0])
	if unsafePointer := types.Typ[types.UnsafePointer]; to.Underlying() == unsafePointer || from.Underlying() == unsafePointer {
		for node := range ast.Preorder(conversion) {
			if e, ok := node.(ast.Expr); ok && w.leadsToWord(w.TypeOf(e), true) {
				return true
			}
		}
	}
	if w.isPointerConversion(conversion) {
		return w.isOwner(pointee(to)) != w.isOwner(pointee(from))
	}
	return w.isOwner(to) && !w.isOwner(from)
}

// isLookalike reports whether e is a whole struct of an unnamed type, which Go may convert by itself.
func (w *Word) isLookalike(e ast.Expr) bool {
	t := types.Unalias(w.TypeOf(e))
	if _, isUnnamed := t.(*types.Struct); !isUnnamed || !w.Types[e].IsValue() || w.isOwner(t) || w.isAssigned(e) {
		return false
	}
	switch user, _ := w.user(e); user := user.(type) {
	case *ast.SelectorExpr, *ast.UnaryExpr:
		return false
	case *ast.ValueSpec:
		if user.Type == nil {
			return false
		}
	}
	return types.Identical(t, w.owner.Underlying())
}

// What the standard library's functions are called, if they set the fields of any value.
var fillsValues = regexp.MustCompile(`Unmarshal|Decode|Read|Call|[Ss]can`)

// mayWriteFields reports whether a call hands the struct to other code, which can set exported fields.
func (w *Word) mayWriteFields(call *ast.CallExpr) bool {
	path, name := w.library(call)
	isStandard := path != "" && w.callee(call) != nil
	if w.Builtin(call) != "" || w.routinesFor(call.Fun) != nil || w.onlyReads(call) || isStandard && path != "reflect" && !fillsValues.MatchString(name) {
		return false
	}
	if generic, ok := call.Fun.(*ast.IndexExpr); ok && w.leadsToWord(w.TypeOf(generic.Index), true) {
		return true
	}
	return slices.ContainsFunc(call.Args, func(e ast.Expr) bool {
		boxed, isBoxed := pointee(w.TypeOf(e)).Underlying().(*types.Interface)
		return isBoxed && (boxed.NumMethods() == 0 || types.Implements(types.NewPointer(w.owner), boxed)) || w.leadsToWord(w.TypeOf(e), false)
	})
}

// leadsToWord reports whether a value of this type has a way to the struct. A copy that's in the value
// itself only counts if countsCopies.
func (w *Word) leadsToWord(t types.Type, countsCopies bool) bool {
	seen := map[types.Type]bool{}
	var leads func(t types.Type, counts bool) bool
	leads = func(t types.Type, counts bool) bool {
		if counts && (w.isOwner(t) || seen[t]) {
			return w.isOwner(t)
		}
		seen[t] = seen[t] || counts
		switch t := t.Underlying().(type) {
		case *types.Struct:
			for i := range t.NumFields() {
				if leads(t.Field(i).Type(), counts) {
					return true
				}
			}
		case *types.Array:
			return leads(t.Elem(), counts)
		case interface{ Elem() types.Type }:
			return leads(t.Elem(), true)
		}
		return false
	}
	return leads(t, countsCopies)
}
