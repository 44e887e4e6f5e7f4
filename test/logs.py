#!/usr/bin/env python3
# Updating a log takes at most twice as long as applying its patch, and less memory.
# In these logs a great many copies reach far back, and tracing them once took ten times as long.
# README's times are for these exact bytes, which come from Python's random numbers.
import random
import subprocess
import sys

MEASURE = 'tmp/measure'


def error_log(entries):
    R = random.Random(1)
    line = lambda: '\tat com.%s.%s(File.java:%d)\n' % (
        R.randbytes(5).hex(), R.randbytes(6).hex(), R.randrange(999))
    traces = [''.join(line() for _ in range(R.randrange(60, 200))) for _ in range(3000)]
    for i in range(entries):
        yield '%d ERROR request %d failed\n%s' % (i, R.randrange(10**6), R.choice(traces))


def log_of_states(lines):
    R = random.Random(1)
    state = {'k%03d' % i: R.randrange(1000) for i in range(60)}
    for _ in range(lines):
        state[R.choice(list(state))] = R.randrange(1000)
        yield ' '.join('%s=%d' % x for x in state.items()) + '\n'


# The log is never held here, since a child's peak memory would start from this process's.
def diff(log, size):
    child = subprocess.Popen([MEASURE, 'diff'], stdin=subprocess.PIPE, stdout=subprocess.PIPE)
    assert sum(child.stdin.write(entry.encode()) for entry in log) == size
    patch, _ = child.communicate()
    assert child.returncode == 0
    return patch


def measure(call, patch):
    micros, peak = subprocess.check_output([MEASURE, call], input=patch).split()
    return int(micros) / 1e6, int(peak) / 1e6


def is_within_limits(name, log, size):
    patch = diff(log, size)

    # Other scripts run beside this one, so the calls take turns, and each one's best time counts.
    applies, updates = zip(*[(measure('apply', patch), measure('update', patch)) for _ in range(3)])
    apply_time, apply_peak = min(t for t, _ in applies), min(peak for _, peak in applies)
    update_time, update_peak = min(t for t, _ in updates), max(peak for _, peak in updates)
    print(f'{name}: updating takes {update_time:.2f} s and {update_peak:.0f} MB, '
          f'and applying {apply_time:.2f} s and {apply_peak:.0f} MB')
    return update_time <= 2 * apply_time and update_peak < apply_peak


subprocess.check_call(['stet', 'build', 'test_programs/measure.stet', '-o', MEASURE])
results = [
    is_within_limits('150,000 errors', error_log(150_000), 915_314_780),
    is_within_limits('50,000 errors', error_log(50_000), 305_088_370),
    is_within_limits('400,000 states', log_of_states(400_000), 213_365_482),
]
sys.exit(0 if all(results) else 'an update took too long, or too much memory')
