"""Runs the built program, $PROGRAM, on a pseudo-terminal."""
import fcntl
import os
import pty
import select
import struct
import subprocess
import termios

PROJECT = os.path.dirname(os.path.dirname(os.path.abspath(__file__)))


def play(arguments, keys):
    """Types the keys once the screen is up, then quits. Returns all that the program drew."""
    keyboard, terminal = pty.openpty()
    fcntl.ioctl(terminal, termios.TIOCSWINSZ, struct.pack("4H", 24, 80, 0, 0))
    program = subprocess.Popen([os.environ["PROGRAM"], *arguments], stdin=terminal, stdout=terminal)
    os.close(terminal)
    os.set_blocking(keyboard, False)
    drawn, untyped, is_up = bytearray(), (keys + "q").encode(), False
    try:
        while True:
            is_up = is_up or b"quit" in drawn
            readable, writable, _ = select.select([keyboard], [keyboard] if is_up and untyped else [], [], 120)
            assert readable or writable, "the program has stopped responding"
            if writable:
                untyped = untyped[os.write(keyboard, untyped[:256]):]
            if readable:
                output = read_or_end(keyboard)
                if not output:
                    break
                drawn += output
        assert program.wait(60) == 0, drawn[-2000:]
    finally:
        program.kill()
        os.close(keyboard)
    return drawn.decode()


def read_or_end(keyboard):
    try:
        return os.read(keyboard, 65536)
    except OSError:
        return b""  # On Linux, this is how a read says that the program has closed the terminal.
