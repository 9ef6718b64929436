# The release scripts source this. It makes an empty program in a temporary folder, goes there and
# adds the package. What `stet add` printed is left in added.txt.

package=$(cd "$(dirname "$0")/.." && pwd)
user=$(mktemp -d)
trap 'rm -rf "$user"' EXIT
cd "$user"

stet new . tool empty >/dev/null
rm -rf src/*.tests test
stet add "$package" ui/presence >added.txt 2>&1 || { cat added.txt; exit 1; }
