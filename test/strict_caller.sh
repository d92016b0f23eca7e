#!/bin/sh
# A program that says `must not panic` can add this package and use it. That needs a project of its
# own, since inside this one a guard may be proved from claims that a user's release doesn't use.
set -e

package=$PWD
work=$(mktemp -d)
trap 'rm -rf "$work"' EXIT

cd "$work"
stet new caller tool empty > /dev/null
cd caller
stet add "$package" connectors/makeorder

cat > src/main.stet <<'END'
must not panic

import connectors/makeorder { Contact }

fn main() {
  stroke = makeorder.sweep([Contact.ground(200, 600), Contact.signal(800, 500, 0)])
  Console.print("{stroke.insertion.size} steps")
}
END

stet prove
