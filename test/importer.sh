#!/bin/sh
# Uses the package as its users do, from a separate program that has added it. The package's own
# proofs can pass while an importer's fail, so nothing else would notice.
set -eu

package=$(pwd)
work=$(mktemp -d)
trap 'rm -rf "$work"' EXIT
cd "$work"

# Each of the README's `stet` blocks goes to N.stet, and the `text` block after it to N.expected.
awk '
  /^```stet/ { file = ++examples ".stet"; next }
  /^```text/ { file = examples ".expected"; next }
  /^```/     { file = ""; next }
  file       { print > file }
' "$package/README.md"

stet new app tool empty > /dev/null
cd app
stet add "$package" local/pretty

# If the README had no examples, the pattern would stay as it is, and `cp` would fail.
for example in ../*.stet; do
  echo "The README's example $(basename "$example" .stet) runs as shown, and passes its proofs"
  cp "$example" src/main.stet
  stet run > ../printed
  diff -u "${example%.stet}.expected" ../printed
  stet prove
done

# Stet asks more of the package once its importer has any claim at all, as the demo does.
echo "The demo passes its proofs"
sed 's|^import pretty |import local/pretty |' "$package/demo/main.stet" > src/main.stet
stet prove

echo "A program can rely on the package's claims, with its own annotations and measure"
cat > src/main.stet <<'STET'
import local/pretty { Doc, annotate, paragraph }

fn bytes(content: Str) -> Int { content.size }

fn both_ways(doc: Doc<Text>) -> (Text, Text) {
  claim result.0 == result.1

  (doc.render(4, bytes), doc.render_annotated(4, bytes).text)
}

fn main() { Console.print(both_ways(annotate("note", paragraph("a b c"))).0) }
STET
stet prove
