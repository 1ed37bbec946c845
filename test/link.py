"""A link to the database that a script can slow down or cut."""
import contextlib, queue, socket, threading, time, urllib.parse


def in_background(work, *arguments):
    threading.Thread(target=work, args=arguments, daemon=True).start()


class Link:
    """Give a copy `url`, and set `delays` to the seconds that it takes there and back.

    Once `is_silent` is set, the connections that are used never carry anything again.
    """

    def __init__(self, database_url):
        address = urllib.parse.urlsplit(database_url)
        self.database = (address.hostname, address.port)
        self.delays = (0, 0)
        self.is_silent = False
        self.listener = socket.create_server(("127.0.0.1", 0))
        login = address.netloc.rpartition("@")[0]
        self.url = address._replace(netloc=f"{login}@127.0.0.1:{self.listener.getsockname()[1]}").geturl()
        in_background(self.accept)

    def accept(self):
        while True:
            ends = [self.listener.accept()[0], socket.create_connection(self.database)]
            for way, end in enumerate(ends):
                end.setsockopt(socket.IPPROTO_TCP, socket.TCP_NODELAY, 1)
                on_the_way = queue.Queue()
                in_background(self.receive, end, way, on_the_way)
                in_background(self.deliver, on_the_way, ends[1 - way])

    def receive(self, source, way, on_the_way):
        with contextlib.suppress(OSError):
            while data := source.recv(65536):
                if self.is_silent:
                    threading.Event().wait()
                on_the_way.put((time.monotonic() + self.delays[way], data))
        on_the_way.put(None)

    def deliver(self, on_the_way, target):
        with contextlib.suppress(OSError):
            for due, data in iter(on_the_way.get, None):
                time.sleep(max(due - time.monotonic(), 0))
                target.sendall(data)
            target.shutdown(socket.SHUT_RDWR)
