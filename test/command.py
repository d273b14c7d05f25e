"""Runs the built program, $PROGRAM, for the scripts in this folder."""
import dataclasses
import os
import re
import subprocess
import tempfile

import loads


@dataclasses.dataclass
class Run:
    output: str
    cpu_seconds: float  # The program's own, and the system's on its behalf.
    megabytes: float  # The peak. Linux gives this script's own if that's higher.

    def totals(self):
        """Returns the numbers at the end of a report, by their titles."""
        rows = re.findall(r"^([A-Z].*?)  +([\d,]+)", self.output, re.MULTILINE)
        return {title: int(number.replace(",", "")) for title, number in rows}


def run(name, load, *options, most_cores=None):
    """Saves the load, which is a listing and its cases, and runs the program on it.

    The program has to succeed, and print no errors.
    """
    loads.save(name, *load)
    command = [os.environ["PROGRAM"], f"{name}.asm", f"{name}.cases", *options]
    cores = sorted(os.sched_getaffinity(0))[:most_cores]
    with tempfile.TemporaryFile("w+") as output, tempfile.TemporaryFile("w+") as errors:
        process = subprocess.Popen(
            command, stdout=output, stderr=errors, preexec_fn=lambda: os.sched_setaffinity(0, cores)
        )
        _, status, usage = os.wait4(process.pid, 0)
        output.seek(0)
        errors.seek(0)
        exit_code, message = os.waitstatus_to_exitcode(status), errors.read()
        assert (exit_code, message) == (0, ""), f"{' '.join(command)}: exit {exit_code}: {message}"
        return Run(output.read(), usage.ru_utime + usage.ru_stime, usage.ru_maxrss / 1024)
