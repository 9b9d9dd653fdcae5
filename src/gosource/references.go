// Ties a callee's pointers, slices, structs and arrays to its caller's places.

package gosource

import (
	"go/ast"
	"go/token"
	"go/types"
	"slices"
)

// A Reference says what a pointer, slice, struct or array parameter stands for in one call.
type Reference struct {
	Parameter *types.Var
	Path      ast.Expr
	Embedded  []Embedded // The fields that Go selects by itself, after the path.
	IsPointee bool       // And it then follows the pointer.
	IsAddress bool
	Slice     *ast.SliceExpr // It's nil unless the path is sliced.
	IsPart    bool           // It may end before the path's value does.

	Earlier *ast.CallExpr // The call that's given the path, and hands it back for this one.

	// Nothing that's in memory has a say in which place it is.
	IsFixed bool
}

// An Embedded field is left out of labels unless one of its own fields could be taken for another.
type Embedded struct {
	Name    string
	IsShown bool
}

// Reference is for the argument at index i, counting any receiver. It reports false if the parameter
// can't be tied to a place of the caller's.
func (p *Package) Reference(call *ast.CallExpr, i int, caller *Routine) (Reference, bool) {
	r, ok := p.refer(call, p.declaredCallee(call), i)
	if ok && !IsAggregate(r.Parameter.Type()) {
		got := p.reachOf(p.arguments(call)[i])
		isOwnPointer := !IsAggregate(got.root.Type()) && caller.Owns(got.root) && !p.Escapes(got.root)
		r.IsFixed = got.depth < 0 || got.depth == 0 && isOwnPointer
	}
	return r, ok
}

func (p *Package) refer(call *ast.CallExpr, callee *Routine, i int) (Reference, bool) {
	parameter, a := callee.Parameters[i], p.arguments(call)[i]
	t := parameter.Type()
	isAsWritten := a.adjust != 0 || types.Identical(t.Underlying(), p.typeOfArgument(a).Underlying())
	if !isAsWritten || !p.HoldsPlaces(t) || p.varying[parameter] || IsAggregate(t) && p.mayChangeOriginal(call, callee, t) {
		return Reference{}, false
	}

	r := Reference{Parameter: parameter, Path: ast.Unparen(a.written), Embedded: p.embedded(a)}
	r.IsAddress, r.IsPointee = a.adjust < 0, a.adjust > 0 && !IsAggregate(t)
	if conversion, ok := r.Path.(*ast.CallExpr); ok && p.Types[conversion.Fun].IsType() && p.HoldsPlaces(p.TypeOf(conversion.Args[0])) {
		r.Path = ast.Unparen(conversion.Args[0])
		if _, isSlice := p.TypeOf(r.Path).Underlying().(*types.Slice); isSlice && isPointer(p.TypeOf(conversion)) {
			r.IsAddress, r.IsPart = true, true // It points to the slice's own elements.
		}
	}
	switch e := r.Path.(type) {
	case *ast.CallExpr:
		back := p.handedBack(e)
		if back < 0 || len(a.embedded) > 0 || r.IsPointee {
			return r, false
		}
		r, ok := p.refer(e, p.declaredCallee(e), back)
		r.Parameter, r.Earlier = parameter, e
		return r, ok && IsPlainPath(r.Path)
	case *ast.SliceExpr:
		r.Path, r.Slice, r.IsPart = ast.Unparen(e.X), e, r.IsPart || e.High != nil
	case *ast.UnaryExpr:
		if e.Op == token.AND {
			r.Path, r.IsAddress = ast.Unparen(e.X), r.IsAddress || a.adjust == 0 && len(a.embedded) == 0
		}
	}
	if IsAggregate(p.TypeOf(r.Path)) {
		r.Path = p.container(r.Path)
	}
	root, _ := p.Path(r.Path)
	return r, root != nil
}

// A struct or an array is passed as a copy, which only reads the same while the original is unchanged.
func (p *Package) mayChangeOriginal(call *ast.CallExpr, callee *Routine, t types.Type) bool {
	made := changes{}
	p.seenFrom(made, callee, p.changesOf(callee), p.arguments(call))
	parts := partsOf(t, change{})
	for c := range made {
		if slices.ContainsFunc(parts, c.mayMeet) {
			return true
		}
	}
	return false
}

// EmbeddedIn returns the fields that Go selects by itself before the one that e names.
func (p *Package) EmbeddedIn(e *ast.SelectorExpr) []Embedded { return p.embedded(p.holder(e)) }

func (p *Package) embedded(a argument) []Embedded {
	var fields []Embedded
	for _, field := range a.embedded {
		fields = append(fields, Embedded{field.Name(), !isPromoted(pointee(field.Type()), p.TypeOf(a.written))})
	}
	return fields
}

// isPromoted reports whether inner is a struct, and each of its fields can be named from outer.
func isPromoted(inner, outer types.Type) bool {
	fields, ok := inner.Underlying().(*types.Struct)
	for i := 0; ok && i < fields.NumFields(); i++ {
		field := fields.Field(i)
		found, _, _ := types.LookupFieldOrMethod(outer, true, field.Pkg(), field.Name())
		_, embedsMore := field.Type().Underlying().(*types.Struct)
		ok = found == field && (!field.Embedded() || !embedsMore || isPromoted(field.Type(), outer))
	}
	return ok
}

// findVarying finds the variables that may not keep their first value.
func (p *Package) findVarying() {
	p.varying = map[*types.Var]bool{}
	for _, routine := range p.Routines {
		for a := range ownAssignments(routine) {
			name, _ := a.target.(*ast.Ident)
			if got := p.reach(a.target); got.depth == 0 && p.Defs[name] == nil {
				p.varying[got.root] = true
			}
		}
		for node := range nodesIn(routine) {
			if e, ok := node.(ast.Expr); ok {
				a, isMethod := p.receiver(e)
				if !isMethod {
					a = argument{written: e}
				}
				if got := p.reachOf(a); got.depth < 0 {
					p.varying[got.root] = true
				}
			}
		}
	}
}
