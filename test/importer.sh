#!/bin/sh
# Adds the package to a new program, as README.md says to, and then releases and runs that program.
# A release proves some of the package's conditions again, for the program's own types and test of
# covering, so it can fail even though the package's own proofs pass.
set -eu

package=$PWD
work=$(mktemp -d)
trap 'rm -rf "$work"' EXIT

stet new "$work/app" tool empty
cd "$work/app"
stet add "$package" local/subscriptions

# Releases src/main.stet, and checks that it prints what's on standard input.
release_and_expect() {
  cat > "$work/expected"
  stet release
  out/main > "$work/printed"
  diff "$work/expected" "$work/printed"
}

# The README's example has to print what its comments say.
sed -n '/^```stet$/,/^```$/p' "$package/README.md" | grep -v '^```' > src/main.stet
sed -n 's|^  [a-z_]*(.*  // ||p' src/main.stet | tr , '\n' | sed 's/^ //' | release_and_expect

# This one makes every call, with types of its own and a test that the prover can't look inside.
cat > src/main.stet <<'END'
import local/subscriptions { Subscriptions }

type Panel = chart | board
data Folder { names: List<Text> }

fn contains(wide: Folder, narrow: Folder) -> Bool {
  if narrow.names.size <= wide.names.size { return narrow == wide }
  contains(wide, Folder { names: copy narrow.names[..narrow.names.size - 1] })
}

fn main() {
  top = Folder { names: ["fx"] }
  var feeds = Subscriptions<Panel, Folder>.new(contains)
  _ = feeds.listen(:board, top)
  _ = feeds.listen(:chart, Folder { names: ["fx", "spot", "eur"] })
  for command in feeds.connected().commands { _ = feeds.answered(command.id, :accepted) }
  _ = feeds.revoked(top)
  for topic in feeds.refusals() { _ = feeds.retry(topic) }
  if feeds.unanswered(top) is some(command) {
    Console.print("told of a timeout: {feeds.timed_out(command.id).notices.size}")
    _ = feeds.answered(command.id, :accepted)
  }

  Console.print("board is live: {feeds.status(:board) == :live}")
  Console.print("recipients: {feeds.recipients(top).size}")
  Console.print("told of a loss: {feeds.lost_messages(top).notices.size}")
  _ = feeds.leave(:board)
  for notice in feeds.disconnected().notices {
    Console.print("{notice.listener.name}: {notice.news.name}")
  }
}
END
release_and_expect <<'END'
told of a timeout: 1
board is live: true
recipients: 1
told of a loss: 2
chart: interrupted
END
