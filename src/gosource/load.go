// Package gosource parses and type-checks one Go package, and answers questions about its code.
package gosource

import (
	"fmt"
	"go/ast"
	"go/parser"
	"go/token"
	"go/types"
	"slices"
	"strings"
)

// A File is the name and the contents of a source file.
type File struct {
	Name     string
	Contents []byte
}

// A Target says what the code is checked against.
type Target struct {
	Arch string // A GOARCH.
	Root string // The GOROOT, or "" if there's none.
}

// A Package is source code that has passed the type checker.
type Package struct {
	*types.Info
	Syntax []*ast.File
	Sizes  types.Sizes

	Routines      []*Routine
	ImportsUnsafe bool

	files      []File
	fileSet    *token.FileSet
	scope      *types.Scope
	atomic     *types.Package     // It's nil unless sync/atomic is imported.
	escapes    map[*types.Var]int // How many places may let each be changed from elsewhere.
	labeled    map[types.Object]ast.Stmt
	jumpedTo   map[types.Object]bool
	unordered  map[ast.Expr]bool
	declared   map[*types.Func]*Routine // Those that could be helpers.
	purity     map[*Routine]bool
	bodies     map[*types.Func]*Routine
	literals   map[*ast.FuncLit]*Routine
	methods    map[string][]*types.Func // Those that have bodies, by name.
	wordMaps   []types.Type
	shrunkMaps []types.Type // Those that the package deletes from.
	keys       map[*types.Var]bool
	keyUses    map[ast.Expr]bool          // The names that stand for those, in their own routines.
	postponed  map[*ast.CallExpr]bool     // See findPostponed.
	borrowed   map[*types.Var]int         // See findBorrowed.
	varying    map[*types.Var]bool        // See findVarying.
	sources    map[*types.Var][]ast.Expr  // See findSources.
	atomics    map[*Routine]*ast.CallExpr // See atomicIn.

	// Each of these is declared in the file that fills it in.
	functionUses
	setterCache
	rewriterCache
	callChanges
	lending
	pointerFlows
}

// Load fails with the first error in the files.
func Load(files []File, target Target) (*Package, error) {
	p := &Package{
		Sizes:   types.SizesFor("gc", target.Arch),
		files:   files,
		fileSet: token.NewFileSet(),

		setterCache:   newSetterCache(),
		rewriterCache: newRewriterCache(),
	}
	if p.Sizes == nil {
		return nil, fmt.Errorf("Go has no architecture named %q", target.Arch)
	}

	for _, file := range files {
		const mode = parser.ParseComments | parser.SkipObjectResolution
		syntax, err := parser.ParseFile(p.fileSet, file.Name, file.Contents, mode)
		if err != nil {
			return nil, err
		}
		p.Syntax = append(p.Syntax, syntax)
	}

	if err := p.check(target); err != nil {
		return nil, err
	}

	// Each of these may use what the earlier ones have found.
	p.typeCounts()
	p.findEscapes()
	p.findLabels()
	p.findRoutines()
	p.findWordMaps()
	p.findKeys()
	p.findPostponed()
	p.findBorrowed()
	p.findVarying()
	p.findSources()
	p.findFunctionValues()
	p.findPossible()
	p.findLoans()
	p.findAtomics()
	p.findFlows()
	p.findUnordered()
	return p, nil
}

func (p *Package) check(target Target) error {
	buildContext.Lock()
	defer buildContext.Unlock()

	importer := newImporter(p.fileSet, target)
	for {
		problems := p.checkOnce(importer)
		members, hasChanged := p.selectUnloaded()
		if hasChanged {
			continue
		}
		for _, err := range problems {
			if problem, ok := err.(types.Error); !ok || !members[problem.Pos] {
				return err
			}
		}
		if !p.untypeUnknownConstants() {
			return nil
		}
	}
}

func (p *Package) checkOnce(importer types.Importer) (problems []error) {
	p.Info = &types.Info{
		Types:      map[ast.Expr]types.TypeAndValue{},
		Defs:       map[*ast.Ident]types.Object{},
		Uses:       map[*ast.Ident]types.Object{},
		Implicits:  map[ast.Node]types.Object{},
		Selections: map[*ast.SelectorExpr]*types.Selection{},
	}
	config := types.Config{
		Sizes:    p.Sizes,
		Importer: importer,
		Error: func(err error) {
			if isFatal(err) {
				problems = append(problems, err)
			}
		},
	}
	checked, _ := config.Check("", p.fileSet, p.Syntax, p.Info) // Each error has gone to config.Error.
	p.scope, p.ImportsUnsafe = checked.Scope(), slices.Contains(checked.Imports(), types.Unsafe)
	for _, imported := range checked.Imports() {
		if imported.Path() == "sync/atomic" {
			p.atomic = imported
		}
	}
	return problems
}

// TypeOf is never nil. An expression that the checker couldn't type has the invalid type.
func (p *Package) TypeOf(e ast.Expr) types.Type {
	if t := p.Info.TypeOf(e); t != nil {
		return t
	}
	return types.Typ[types.Invalid]
}

// Locate returns the index of the file that holds pos, and the line and column there.
func (p *Package) Locate(pos token.Pos) (file, line, column int) {
	file = slices.IndexFunc(p.Syntax, func(f *ast.File) bool {
		return f.FileStart <= pos && pos <= f.FileEnd
	})
	position := p.fileSet.PositionFor(pos, false)
	return file, position.Line, position.Column
}

// Text returns a node's source, shortened.
func (p *Package) Text(node ast.Node) string {
	file, _, _ := p.Locate(node.Pos())
	start := p.Syntax[file].FileStart
	return Shorten(p.files[file].Contents[node.Pos()-start : node.End()-start])
}

// Shorten puts code on one line, without its middle if it's long.
func Shorten(source []byte) string {
	const kept = 40 // Bytes at each end.

	if len(source) > 2*kept {
		source = slices.Concat(source[:kept], []byte(" … "), source[len(source)-kept:])
	}
	return strings.Join(strings.Fields(strings.ToValidUTF8(string(source), "")), " ")
}
