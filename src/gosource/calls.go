// Basic questions about calls: what they name, and what they're given.

package gosource

import (
	"go/ast"
	"go/types"
)

// callee returns the function or method that a call names, or nil.
func (p *Package) callee(call *ast.CallExpr) *types.Func {
	var function *types.Func
	switch name := ast.Unparen(call.Fun).(type) {
	case *ast.Ident:
		function, _ = p.Uses[name].(*types.Func)
	case *ast.SelectorExpr:
		function, _ = p.Uses[name.Sel].(*types.Func)
	}
	return function
}

// declaredCallee returns the routine that a call names, if that's the package's own and could be
// traced in place. Otherwise it returns nil.
func (p *Package) declaredCallee(call *ast.CallExpr) *Routine { return p.declared[p.callee(call)] }

// Builtin returns the name of the built-in function that e calls, or "".
func (p *Package) Builtin(e ast.Expr) string {
	if call, ok := ast.Unparen(e).(*ast.CallExpr); ok {
		if name, ok := ast.Unparen(call.Fun).(*ast.Ident); ok {
			if builtin, ok := p.Uses[name].(*types.Builtin); ok {
				return builtin.Name()
			}
		}
	}
	return ""
}

// library returns the import path and the name of another package's function that a call names.
// A method of a type that wasn't loaded has neither.
func (p *Package) library(call *ast.CallExpr) (path, name string) {
	if function := p.callee(call); function != nil && function.Pkg() != nil && function.Pkg().Scope() != p.scope {
		return function.Pkg().Path(), function.Name()
	}
	if selector, ok := ast.Unparen(call.Fun).(*ast.SelectorExpr); ok && p.importIn(selector) != nil {
		return p.importIn(selector).Imported().Path(), selector.Sel.Name
	}
	return "", ""
}

func (p *Package) importIn(selector *ast.SelectorExpr) *types.PkgName {
	name, _ := selector.X.(*ast.Ident)
	imported, _ := p.Uses[name].(*types.PkgName)
	return imported
}

func (p *Package) isPointerConversion(call *ast.CallExpr) bool {
	return p.Types[call.Fun].IsType() && isPointer(p.TypeOf(call)) && isPointer(p.TypeOf(call.Args[0]))
}

// An argument may be a receiver, which Go gets from what's written by way of any embedded fields,
// and then by taking its address or following it.
type argument struct {
	written  ast.Expr
	embedded []*types.Var
	adjust   int // -1 takes the address, and 1 follows the pointer.
}

// arguments begins with any receiver.
func (p *Package) arguments(call *ast.CallExpr) []argument {
	var arguments []argument
	if receiver, ok := p.receiver(call.Fun); ok {
		arguments = append(arguments, receiver)
	}
	for _, e := range call.Args {
		arguments = append(arguments, argument{written: e})
	}
	return arguments
}

func asWritten(arguments []argument) (written []ast.Expr) {
	for _, a := range arguments {
		written = append(written, a.written)
	}
	return written
}

// receiver reports false unless e is a method that's selected from a value.
func (p *Package) receiver(e ast.Expr) (argument, bool) {
	method, ok := ast.Unparen(e).(*ast.SelectorExpr)
	if !ok || p.Selections[method] == nil || p.Selections[method].Kind() != types.MethodVal {
		return argument{}, false
	}
	holder := p.holder(method)
	if wanted := p.Selections[method].Obj().(*types.Func).Signature().Recv(); wanted != nil {
		holder.adjust = count(isPointer(p.typeOfArgument(holder))) - count(isPointer(wanted.Type()))
	}
	return holder, true
}

// holder returns the value that really has the field or the method that e selects.
func (p *Package) holder(e *ast.SelectorExpr) argument {
	holder := argument{written: e.X}
	if selection := p.Selections[e]; selection != nil {
		for _, i := range selection.Index()[:len(selection.Index())-1] {
			fields, _ := pointee(p.typeOfArgument(holder)).Underlying().(*types.Struct)
			holder.embedded = append(holder.embedded, fields.Field(i))
		}
	}
	return holder
}

// typeOfArgument leaves out the adjustment.
func (p *Package) typeOfArgument(a argument) types.Type {
	if len(a.embedded) > 0 {
		return a.embedded[len(a.embedded)-1].Type()
	}
	return p.TypeOf(a.written)
}

// findPostponed finds the calls of go and defer statements.
func (p *Package) findPostponed() {
	p.postponed = map[*ast.CallExpr]bool{}
	for _, routine := range p.Routines {
		for node := range nodesIn(routine) {
			switch s := node.(type) {
			case *ast.DeferStmt:
				p.postponed[s.Call] = true
			case *ast.GoStmt:
				p.postponed[s.Call] = true
			}
		}
	}
}
