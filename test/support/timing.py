"""Times calls to the server."""
import json
import time

MAX_REPLY_BYTES = 2_000_000  # More than this would stall the page.
MAX_SECONDS = 10  # for the overview or a tab of the worklist


def timed(action):
    """Returns its result, and how many seconds it took."""
    start = time.monotonic()
    result = action()
    return result, time.monotonic() - start


def best_times(person, calls, repeat):
    """Each call's quickest time, by its name. `calls` has an export and its arguments for each."""
    return {
        name: min(timed(lambda: person.call(export, **arguments))[1] for _ in range(repeat))
        for name, (export, arguments) in calls.items()
    }


def measured(person, export, **arguments):
    """Makes a call, prints its time and its reply's size, and holds both to their limits."""
    reply, seconds = timed(lambda: person.call(export, **arguments))
    size = len(json.dumps(reply, ensure_ascii=False).encode())
    shown = ascii(list(arguments.values()))[:40]
    print(f"  {seconds:.2f} s and {size:,} bytes for {export}", shown, flush=True)
    assert size < MAX_REPLY_BYTES, f"{export} sent {size:,} bytes"
    assert seconds < MAX_SECONDS or export not in ["reports/all", "owed/worklist"], "too slow"
    return reply
