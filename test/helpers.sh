# What the scripts in this folder share. They start in the project's folder, and source this.
set -eu

project=$PWD

# Each script works in a folder of its own, which is removed when it ends.
scratch=$(mktemp -d)
trap 'rm -rf "$scratch"' EXIT
cd "$scratch"

# Makes that folder a forwarder's project, which has added the library.
start_forwarder_project() {
  stet new . tool empty > /dev/null
  stet add "$project" media/throttler
}

# readme_blocks SECTION LANGUAGE prints the code blocks of that language in one section of
# README.md, and fails if there are none.
readme_blocks() {
  awk -v section="## $1" -v language="$2" '
    /^## / { in_section = ($0 == section) }
    /^```/ { in_block = in_section && $0 == "```" language; next }
    in_block { print; found = 1 }
    END { exit !found }
  ' "$project/README.md"
}
