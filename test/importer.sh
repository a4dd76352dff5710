#!/bin/sh
# Follows README.md as an importer would: runs its first program as shown, and then its tests, with
# only the grants that README.md asks for. The package's own tests have more rights, so they pass
# even if the package or its fake calls something that an importer's copy may not.
set -eu

package=$PWD
port=$(python3 -c "import socket; print(socket.create_server(('127.0.0.1', 0)).getsockname()[1])")
work=$(mktemp -d)
trap 'kill ${!:-} 2> /dev/null || true; rm -rf "$work"' EXIT

# Prints README.md's nth block in this language.
example() {
  awk -v fence="\`\`\`$1" -v n="$2" '/^```/ { inside = $0 == fence && ++seen == n; next } inside' \
    "$package/README.md"
}

# Runs README.md's nth block of commands, on a free port, with a server that stops by itself.
follow() {
  eval "$(example sh "$1" | sed 's/DIR/"$package"/; s/8001/$port/; s/^python3/timeout 300 &/')"
}

cd "$work"
follow 1
example stet 1 > src/main.stet

follow 2
for _ in $(seq 60); do
  python3 -c "import socket; socket.create_connection(('127.0.0.1', $port))" 2> /dev/null && break
  sleep 1
done

follow 3 > printed
grep -Fx "It prints \`$(tail -n 1 printed)\`." "$package/README.md" || { cat printed; exit 1; }

{ example stet 2; echo; example stet 3; echo; example stet 4; } > src/main.tests
stet test > report 2>&1 || { cat report; exit 1; }
grep '3 tests passed' report
