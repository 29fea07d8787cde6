# Shared by the scripts in this folder, which prove small projects that import the package.
#
# The gate doesn't run them, since each takes minutes, and `stet prove --prune` can't see their
# proofs. So run them from the package's folder whenever you change or prune a proof. An importer's
# proof depends on what else it calls, so don't merge their projects.

package=$(pwd)
scratch=$(mktemp -d)
trap 'rm -rf "$scratch"' EXIT

# Proves a new project, whose main file comes from the input. Takes a description of the project,
# and an option for `stet prove`.
expect_proved() {
  cat > "$scratch/main.stet"
  rm -rf "$scratch/app"
  cd "$scratch"
  stet new app tool empty > /dev/null
  cd app
  report=$(stet add "$package" parts/fragments 2>&1) || { echo "$report"; exit 1; }
  mv ../main.stet src/main.stet
  report=$(stet prove "$2" 2>&1) || { echo "For $1: $report"; exit 1; }
}
