#!/bin/sh
# No `proved require` calls ordinary code, even by way of a spec function. An importer would only
# assume that the call returns, and then couldn't prove its guards by any claim that rests on it.
# slow/strict.sh shows that in an importer. This reads the verdicts that `stet prove` has cached.
set -eu
report=$(mktemp)
trap 'rm -f "$report"' EXIT

stet prove --json >"$report"
python3 - "$report" <<'END'
import json, sys

claims = json.load(open(sys.argv[1]))["all_claims"]
requires = [claim for claim in claims if claim["text"].startswith("proved require")]
assert requires, "the report lists no `proved require`"

faults = [claim for claim in requires if claim["shared_helpers"]]
for claim in faults:
    print(f"{claim['file']}:{claim['line']} calls {', '.join(claim['shared_helpers'])}")

sys.exit(1 if faults else 0)
END
