"""A stand-in for the computing service in SERVICE.md, with a toy flood model.

Usage: python3 demo/service.py [PORT]. It takes any token, and stops by itself after ten minutes.
"""
import http.server
import json
import sys
import threading
import time


def loss_cents(building, storm):
    depth_mm = int(storm["rain_mm"]) * 20 - int(building["elevation_m"]) * 1000
    return int(building["value"]) * 100 * min(max(depth_mm, 0), 4000) // 4000


class Service(http.server.ThreadingHTTPServer):
    """A job of more than `memory` pairs runs out of memory. Each job takes `seconds`."""

    def __init__(self, port, memory=10, seconds=0.5):
        super().__init__(("127.0.0.1", port), Handler)
        self.memory, self.seconds = memory, seconds
        self.jobs, self.lock = {}, threading.Lock()
        self.billed_cents = self.pairs_computed = 0
        threading.Thread(target=self.serve_forever, daemon=True).start()

    def answer(self, method, job_id, action, body):
        if method == "PUT":
            self.jobs.setdefault(job_id, {"state": "quoted", "order": json.loads(body)})
        job = self.jobs.get(job_id)
        if job is None:
            return 404, {"message": "no such job"}

        buildings, storms = job["order"]["buildings"], job["order"]["storms"]
        pairs = len(buildings) * len(storms)
        price = 200 + pairs * 10
        fits = pairs <= self.memory
        bill = price if fits else 200
        if job["state"] == "quoted" and (method, action) == ("POST", "withdraw"):
            job["state"] = "withdrawn"
        if job["state"] == "quoted" and (method, action) == ("POST", "start"):
            job.update(state="running", ends=time.monotonic() + self.seconds)
            self.billed_cents += bill
            self.pairs_computed += pairs if fits else 0

        if job["state"] != "running" or time.monotonic() < job["ends"]:
            return 200, {"state": job["state"], "price_cents": price}
        if not fits:
            return 200, {"state": "out_of_memory", "charged_cents": bill}
        losses = [[loss_cents(building, storm) for storm in storms] for building in buildings]
        return 200, {"state": "done", "charged_cents": bill, "losses_cents": losses}


class Handler(http.server.BaseHTTPRequestHandler):
    def respond(self):
        body = self.rfile.read(int(self.headers.get("Content-Length", 0)))
        job_id, _, action = self.path.removeprefix("/jobs/").partition("/")
        with self.server.lock:
            status, reply = self.server.answer(self.command, job_id, action, body)
        text = json.dumps(reply).encode()
        try:
            self.send_response(status)
            self.send_header("Content-Length", str(len(text)))
            self.end_headers()
            self.wfile.write(text)
        except ConnectionError:
            pass  # The client was killed, and will ask again.

    do_GET = do_PUT = do_POST = respond

    def log_message(self, *_):
        pass


if __name__ == "__main__":
    Service(int(sys.argv[1]) if len(sys.argv) > 1 else 8470)
    time.sleep(600)
