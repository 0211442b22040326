#!/bin/sh
# Proves a program whose own claims rely on the package's. That proves the package's again, and may
# take less for granted, so it can fail even though the package's own proofs pass.
#
# It takes over a minute, so the gate doesn't run it. Run it from the package's folder after a change
# to the claims on Subscriptions, or to their terms.
set -eu

package=$PWD
work=$(mktemp -d)
trap 'rm -rf "$work"' EXIT

stet new "$work/app" tool empty
cd "$work/app"
stet add "$package" local/subscriptions

cat > src/main.stet <<'END'
import local/subscriptions { Subscriptions }

fn covers(wide: Text, narrow: Text) -> Bool { wide.ends_with("/") and narrow.starts_with(wide) }

fn show(edit feeds: Subscriptions<Text, Text>, panel: Text, topic: Text, id: Int) {
  claim feeds.topic_of(panel) == topic
  claim if feeds.status(panel) == :live { feeds.is_covered(topic) }
  claim if feeds.unanswered(topic) is some(_) { not feeds.is_confirmed(topic) }

  _ = feeds.listen(panel, topic)
  _ = feeds.answered(id, :accepted)
  _ = feeds.timed_out(id)
  _ = feeds.revoked(topic)
  _ = feeds.retry(topic)
}

fn main() {
  var feeds = Subscriptions<Text, Text>.new(covers)
  _ = feeds.connected()
  show(edit feeds, "chart", "fx/eur", 1)
  _ = feeds.leave("chart")
}
END
stet prove
