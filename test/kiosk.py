"""What the scripts share: the built server, and a kiosk's connection to it."""
import os
import socket
import subprocess
from contextlib import contextmanager

PORT = int(os.environ["PORT"])
SAFE_ANSWERS = ["ANSWER packed yes", "ANSWER others no", "ANSWER dangerous no"]


class Kiosk:
    """A reply is always a list of its lines."""

    def __init__(self):
        with socket.create_connection(("127.0.0.1", PORT), timeout=50) as connection:
            self.lines = connection.makefile("rw", encoding="utf-8")

    def post(self, request):
        """Sends a request without waiting for its reply."""
        self.lines.write(request + "\n")
        self.lines.flush()

    def read(self):
        reply = []
        for line in self.lines:
            reply.append(line.rstrip())
            if line.startswith(("OK", "ERR")):
                return reply
        raise EOFError(f"the connection closed after {reply}")

    def send(self, request):
        self.post(request)
        return self.read()

    def expect(self, request, status="OK"):
        """Like send, but the reply's last line has to begin with `status`."""
        reply = self.send(request)
        assert reply[-1].startswith(status), (request, reply)
        return reply

    def hang_up(self):
        self.lines.close()


@contextmanager
def running_server(bookings, data="data"):
    """Yields the server once it's listening. It's killed at the end, if it's still running."""
    command = [os.environ["PROGRAM"], "--listen", f"127.0.0.1:{PORT}", "--bookings", bookings, "--data", data]
    with subprocess.Popen(command, stdout=subprocess.PIPE) as server:
        try:
            assert server.stdout.readline().startswith(b"listening")
            yield server
        finally:
            server.kill()
