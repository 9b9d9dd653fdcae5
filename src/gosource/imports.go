package gosource

import (
	"errors"
	"go/build"
	"go/importer"
	"go/token"
	"go/types"
	"os"
	"path/filepath"
	"regexp"
	"strings"
	"sync"
)

// The source importer can only be configured through build.Default, so one is used at a time.
var buildContext sync.Mutex

// A libraryImporter loads the standard library from its source, and no other package.
type libraryImporter struct {
	source types.Importer // It's nil if Go isn't installed.
	root   string
}

// newImporter needs buildContext to be held for as long as its result is used.
func newImporter(fileSet *token.FileSet, target Target) libraryImporter {
	if target.Root == "" {
		return libraryImporter{}
	}
	build.Default.GOROOT, build.Default.GOARCH = target.Root, target.Arch
	build.Default.CgoEnabled = false // The sandbox wouldn't let cgo run.
	return libraryImporter{importer.ForCompiler(fileSet, "source", nil), target.Root}
}

// Import returns an empty package along with any error. go/types then goes on, and gives the
// invalid type to whatever comes from that package.
func (i libraryImporter) Import(path string) (*types.Package, error) {
	if path == "unsafe" {
		return types.Unsafe, nil
	}
	if i.source != nil && filepath.IsLocal(path) {
		if _, err := os.Stat(filepath.Join(i.root, "src", path)); err == nil {
			if loaded, err := i.source.Import(path); err == nil {
				return loaded, nil
			}
		}
	}
	return types.NewPackage(path, likelyName(path)), errors.New("it wasn't loaded")
}

var decorations = regexp.MustCompile(`[./]v\d+$|[.-]go$`)

// likelyName follows the usual conventions, by which example.com/go-rpio/v4 is named rpio.
func likelyName(path string) string {
	path = decorations.ReplaceAllString(path, "")
	name := strings.TrimPrefix(path[strings.LastIndex(path, "/")+1:], "go-")
	return strings.ReplaceAll(name, "-", "")
}

// isFatal reports whether an error leaves the types in doubt. An unused variable doesn't.
func isFatal(err error) bool {
	problem, ok := err.(types.Error)
	return !ok || !problem.Soft && !strings.HasPrefix(problem.Msg, "could not import ")
}
