// Says where each of a literal's values goes.

package gosource

import (
	"go/ast"
	"go/constant"
	"go/token"
	"go/types"
	"slices"
)

// A Part is what a literal gives one of its fields or elements.
type Part struct {
	Value ast.Expr
	Type  types.Type
	Field string   // It's "" for an element.
	Key   ast.Expr // It's nil unless that's a map's.
	Index int
}

// Literal returns nil unless e is a literal, or the address of one, and it's known where each of
// its values goes.
func (p *Package) Literal(e ast.Expr) (*ast.CompositeLit, []Part) {
	if address, ok := ast.Unparen(e).(*ast.UnaryExpr); ok && address.Op == token.AND {
		e = address.X
	}
	literal, ok := ast.Unparen(e).(*ast.CompositeLit)
	if !ok {
		return nil, nil
	}
	var parts []Part
	next := 0
	for _, element := range literal.Elts {
		part := Part{Value: element, Index: next}
		var key ast.Expr
		if pair, ok := element.(*ast.KeyValueExpr); ok {
			key, part.Value = pair.Key, pair.Value
		}
		if !p.place(&part, key, pointee(p.TypeOf(literal))) {
			return nil, nil
		}
		parts, next = append(parts, part), part.Index+1
	}
	return literal, parts
}

// place fills in where a part goes in a value of type t, and reports whether that's known.
func (p *Package) place(part *Part, key ast.Expr, t types.Type) bool {
	switch t := t.Underlying().(type) {
	case *types.Struct:
		for i := range t.NumFields() {
			if key == nil && i == part.Index || key != nil && LastName(key).Name == t.Field(i).Name() {
				part.Field, part.Type = t.Field(i).Name(), t.Field(i).Type()
			}
		}
	case *types.Map:
		if p.Types[key].Value != nil && p.IsWordMap(t) && (isScalar(t.Key()) || IsString(t.Key())) {
			part.Key, part.Type = key, t.Elem()
		}
	case interface{ Elem() types.Type }:
		if key != nil && p.Types[key].Value == nil {
			return false // It's from a package that wasn't loaded.
		} else if key != nil {
			index, _ := constant.Int64Val(constant.ToInt(p.Types[key].Value))
			part.Index = int(index)
		}
		part.Type = t.Elem()
	}
	return part.Type != nil
}

// IsFresh reports whether e is a literal or a new zero, and gives a place of type t all that it holds.
func (p *Package) IsFresh(e ast.Expr, t types.Type) bool {
	literal, _ := p.Literal(e)
	_, isGeneric := t.Underlying().(*types.Interface)
	return (literal != nil || p.IsNewZero(e)) && p.HoldsPlaces(t) && !isGeneric && !isInvalid(t)
}

// HasPointee reports whether what's in a value of this type is reached by a `*` that Go doesn't supply.
func HasPointee(t types.Type) bool { return isPointer(t) && !IsAggregate(pointee(t)) }

// MayRedirect reports whether assigning to a path may change where that path leads, as assigning to
// `n.next.next` does in a list that's a ring.
func (p *Package) MayRedirect(target ast.Expr) bool {
	var passed []types.Type
	_, steps := p.Path(target)
	for i, step := range steps {
		if field, ok := step.(*ast.SelectorExpr); ok {
			for _, embedded := range p.holder(field).embedded {
				passed = append(passed, embedded.Type())
			}
		}
		if i < len(steps)-1 {
			passed = append(passed, p.TypeOf(step))
		}
	}
	return slices.ContainsFunc(passed, func(t types.Type) bool { return !IsAggregate(t) && holds(p.TypeOf(target), t) })
}

// holds reports whether a value of the outer type is one of the inner, or has one in it.
func holds(outer, inner types.Type) bool {
	switch t := outer.Underlying().(type) {
	case *types.Array:
		return holds(t.Elem(), inner)
	case *types.Struct:
		for i := range t.NumFields() {
			if holds(t.Field(i).Type(), inner) {
				return true
			}
		}
	}
	return types.IdenticalIgnoreTags(outer.Underlying(), inner.Underlying())
}
