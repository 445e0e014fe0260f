# A script reads this with `.`, from the package's folder, to make projects that import the package.

package=$PWD
scratch=$(mktemp -d)
trap 'rm -rf "$scratch"' EXIT

# Makes an empty project with this name, goes into it, and adds the package.
new_importer() {
  stet new "$scratch/$1" tool empty < /dev/null
  cd "$scratch/$1"
  stet add "$package" local/forkheap < /dev/null
}
