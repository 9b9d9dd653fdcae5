// Basic questions about types.

package gosource

import "go/types"

func isScalar(t types.Type) bool {
	basic, ok := t.Underlying().(*types.Basic)
	return ok && basic.Info()&(types.IsInteger|types.IsBoolean) != 0
}

func isInteger(t types.Type) bool {
	basic, ok := t.Underlying().(*types.Basic)
	return ok && basic.Info()&types.IsInteger != 0
}

// IsString is also true of an untyped constant.
func IsString(t types.Type) bool {
	basic, ok := t.Underlying().(*types.Basic)
	return ok && basic.Info()&types.IsString != 0
}

func isInvalid(t types.Type) bool { return t.Underlying() == types.Typ[types.Invalid] }

func isPointer(t types.Type) bool {
	_, ok := t.Underlying().(*types.Pointer)
	return ok
}

// pointee returns t itself if it isn't a pointer.
func pointee(t types.Type) types.Type {
	if pointer, ok := t.Underlying().(*types.Pointer); ok {
		return pointer.Elem()
	}
	return t
}

// innermost looks through pointers, arrays, slices, maps and channels.
func innermost(t types.Type) types.Type {
	for seen := map[types.Type]bool{}; !seen[t]; {
		container, ok := t.Underlying().(interface{ Elem() types.Type })
		if !ok {
			break
		}
		seen[t], t = true, container.Elem()
	}
	return t.Underlying()
}

// IsAggregate reports whether t is a struct or an array.
func IsAggregate(t types.Type) bool {
	switch t.Underlying().(type) {
	case *types.Struct, *types.Array:
		return true
	}
	return false
}

// HasElements reports whether t is a slice, an array or a pointer to an array.
func HasElements(t types.Type) bool {
	_, isSlice := t.Underlying().(*types.Slice)
	_, isArray := ArrayLength(t)
	return isSlice || isArray
}

// ArrayLength is for an array, or a pointer to one.
func ArrayLength(t types.Type) (length int64, ok bool) {
	if pointer, ok := t.Underlying().(*types.Pointer); ok {
		t = pointer.Elem()
	}
	if array, ok := t.Underlying().(*types.Array); ok && array.Len() >= 0 {
		return array.Len(), true
	}
	return 0, false
}

// MayBeFunction is also true of a type that's generic, or that wasn't loaded.
func MayBeFunction(t types.Type) bool {
	switch t.Underlying().(type) {
	case *types.Signature, *types.Interface:
		return true
	}
	return t.Underlying() == types.Typ[types.Invalid]
}

// isAny is also true of a type parameter whose constraint has no methods.
func isAny(t types.Type) bool {
	methods, ok := t.Underlying().(*types.Interface)
	return ok && methods.NumMethods() == 0
}

// origin is the same for a generic type and all of its instances.
func origin(t types.Type) types.Type {
	if named, ok := types.Unalias(t).(*types.Named); ok {
		return named.Origin()
	}
	return t
}
