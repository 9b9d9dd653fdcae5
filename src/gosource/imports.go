// Loads the standard library for the target's machine.

package gosource

import (
	"cmp"
	"errors"
	"go/build"
	"go/constant"
	"go/importer"
	"go/token"
	"go/types"
	"os"
	"path/filepath"
	"regexp"
	"slices"
	"strings"
	"sync"
)

// The source importer can only be configured through build.Default, so one is used at a time.
var buildContext sync.Mutex

// This machine's, as it was before any importer changed it.
var hostContext = build.Default

// Go knows these machines' sizes, but has no library for them. Each stand-in has the same width and
// byte order.
var standIns = map[string]string{"amd64p32": "386", "sparc64": "mips64"}

// A libraryImporter loads the standard library from its source, and no other package.
type libraryImporter struct {
	source types.Importer // It's nil if Go isn't installed.
	target Target
}

// newImporter needs buildContext to be held for as long as its result is used.
func newImporter(fileSet *token.FileSet, target Target) libraryImporter {
	if target.Root == "" {
		return libraryImporter{}
	}
	build.Default = contextFor(target)
	return libraryImporter{importer.ForCompiler(fileSet, "source", nil), target}
}

// contextFor keeps this machine's operating system if Go has it for the target.
func contextFor(target Target) build.Context {
	context := hostContext
	context.GOROOT, context.GOARCH = target.Root, cmp.Or(standIns[target.Arch], target.Arch)
	context.CgoEnabled = false // The sandbox wouldn't let cgo run.

	entry := filepath.Join(target.Root, "src", "runtime", "rt0_"+context.GOOS+"_"+context.GOARCH+".s")
	if context.GOARCH == "wasm" {
		context.GOOS = "js"
	} else if _, err := os.Stat(entry); err != nil {
		context.GOOS = "linux"
	}

	// These say that arguments are passed in registers. The library knows which machines always do
	// that, and doesn't compile if it's said of one that can't.
	context.ToolTags = slices.DeleteFunc(slices.Clone(context.ToolTags), func(tag string) bool {
		return strings.HasPrefix(tag, "goexperiment.regabi")
	})
	return context
}

// Import returns an empty package along with any error. go/types then goes on, and gives the
// invalid type to whatever comes from that package.
func (i libraryImporter) Import(path string) (*types.Package, error) {
	if path == "unsafe" {
		return types.Unsafe, nil
	}
	if i.source != nil && filepath.IsLocal(path) {
		if _, err := os.Stat(filepath.Join(i.target.Root, "src", path)); err == nil {
			if loaded, err := i.source.Import(path); err == nil {
				return i.withArch(loaded), nil
			}
		}
	}
	return types.NewPackage(path, likelyName(path)), errors.New("it wasn't loaded")
}

// withArch keeps a stand-in's name out of runtime.GOARCH.
func (i libraryImporter) withArch(loaded *types.Package) *types.Package {
	if loaded.Path() != "runtime" || standIns[i.target.Arch] == "" {
		return loaded
	}
	renamed := types.NewPackage(loaded.Path(), loaded.Name())
	renamed.Scope().Insert(types.NewConst(token.NoPos, loaded, "GOARCH", types.Typ[types.String], constant.MakeString(i.target.Arch)))
	for _, name := range loaded.Scope().Names() {
		renamed.Scope().Insert(loaded.Scope().Lookup(name)) // It leaves a name that's taken as it is.
	}
	renamed.MarkComplete()
	return renamed
}

var decorations = regexp.MustCompile(`[./]v\d+$|[.-]go$`)

// likelyName follows the usual conventions, by which example.com/go-rpio/v4 is named rpio.
func likelyName(path string) string {
	path = decorations.ReplaceAllString(path, "")
	name := strings.TrimPrefix(path[strings.LastIndex(path, "/")+1:], "go-")
	return strings.ReplaceAll(name, "-", "")
}

// isFatal reports whether an error leaves the types in doubt. An unused variable doesn't.
func isFatal(err error) bool {
	problem, ok := err.(types.Error)
	return !ok || !problem.Soft && !strings.HasPrefix(problem.Msg, "could not import ")
}
