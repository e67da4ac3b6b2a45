"""A stand-in for the dispatch service. Run by itself, it serves port 8750 for five minutes.

A site whose id starts with "dairy" refuses, one that starts with "foundry" never answers, and the
rest accept. Each answer takes a second.
"""
import http.server
import json
import threading
import time


class Service(http.server.ThreadingHTTPServer):
    request_queue_size = 1024
    answer_seconds = 1
    reply_seconds = 0

    def __init__(self, port):
        super().__init__(("127.0.0.1", port), Handler)
        # These map (site, request id) to when it first happened.
        self.asked = {}
        self.withdrawn = {}
        threading.Thread(target=self.serve_forever, daemon=True).start()

    def answer(self, key):
        now = self.withdrawn.get(key, time.monotonic())
        if now - self.asked.get(key, now) < self.answer_seconds or key[0].startswith("foundry"):
            return "pending"
        return "refused" if key[0].startswith("dairy") else "accepted"


class Handler(http.server.BaseHTTPRequestHandler):
    protocol_version = "HTTP/1.1"
    disable_nagle_algorithm = True

    def do_PUT(self):
        self.note(self.server.asked)

    def do_DELETE(self):
        self.note(self.server.withdrawn)

    def note(self, events):
        self.rfile.read(int(self.headers.get("Content-Length", 0)))
        _, _, site, _, request_id = self.path.split("/")
        key = (site, request_id)
        events.setdefault(key, time.monotonic())
        time.sleep(self.server.reply_seconds)

        reply = {"answer": self.server.answer(key), "withdrawn": key in self.server.withdrawn}
        body = json.dumps(reply).encode()
        self.send_response(200)
        self.send_header("Content-Length", str(len(body)))
        self.end_headers()
        self.wfile.write(body)

    def log_message(self, *_):
        pass


if __name__ == "__main__":
    Service(8750)
    time.sleep(300)
