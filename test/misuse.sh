#!/bin/sh
# Checks that an app doesn't build if it would push to a stand-in for the pipeline that it keeps.

mkdir -p tmp
status=0

# Takes the name of the error that the compiler has to give, and the body of a handler.
expect_refused() {
  cat > tmp/misuse.stet <<STET
import ink { Ink, Pipeline }

type App { pipeline: Pipeline, others: List<Pipeline> }

fn App.on_dial(edit self) {
  $2
}

fn main() {
  var app = App { pipeline: ink.new(), others: [ink.new()] }
  app.on_dial()
}
STET
  if ! stet check tmp/misuse.stet 2>&1 | grep -q "error: $1"; then
    echo "there's no $1 error for: $2"
    status=1
  fi
}

expect_refused missing-edit 'with Ink = @pipeline { ink.resize(8, 100) }'
expect_refused take-needed 'var kept = @pipeline
  with Ink = take kept { ink.resize(8, 100) }'
expect_refused unmet-trait 'var chosen = @others.filter(_ => true)
  with Ink = edit chosen[0] { ink.resize(8, 100) }'

rm tmp/misuse.stet
exit $status
