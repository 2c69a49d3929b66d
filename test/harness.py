"""What the scripts share: running the built server, opening a store on it, and building its requests."""
import contextlib
import datetime
import json
import os
import secrets
import subprocess
import time
import urllib.error
import urllib.parse
import urllib.request

DAYS = ["monday", "tuesday", "wednesday", "thursday", "friday", "saturday", "sunday"]
MOST = 1_000_000  # The most units that a line may have, and the most customers in an hour.
THIS_HOUR = datetime.datetime.now(datetime.timezone.utc).replace(minute=0, second=0, microsecond=0)


def hours_ago(n):
    return THIS_HOUR - datetime.timedelta(hours=n)


class Client:
    def __init__(self, token):
        self.token = token

    def call(self, method, path, body=None):
        data = None if body is None else json.dumps(body, default=lambda t: t.isoformat()).encode()
        headers = {"Authorization": f"Bearer {self.token}", "Content-Type": "application/json"}
        request = urllib.request.Request(os.environ["URL"] + path, data, headers, method=method)
        try:
            with urllib.request.urlopen(request, timeout=120) as reply:
                return json.loads(reply.read() or "null")
        except urllib.error.HTTPError as refusal:
            raise AssertionError(f"{method} {path}: {refusal.code} {refusal.read()}") from None

    def timed(self, method, path, body=None):
        start = time.monotonic()
        reply = self.call(method, path, body)
        print(f"{method} {path}: {time.monotonic() - start:.2f} s", flush=True)
        return reply


def product(sku, **fields):
    return {"sku": sku, "name": sku, "price": 2, **fields}


def add_products(manager, skus, **fields):
    manager.timed("POST", "/products", {"products": [product(sku, **fields) for sku in skus]})


def lines(skus, units, **fields):
    """Gives the lines of a delivery or an upload, with the same figures for each product."""
    return [{"sku": sku, "units": units, **fields} for sku in skus]


def stock_of(manager, sku):
    return manager.call("GET", f"/products/{sku}")["stock"]


def expect_quick_lists(manager):
    for path in ["/checklist", "/lost-sales"] * 4:
        start = time.monotonic()
        manager.timed("GET", path)
        assert time.monotonic() - start < 5, f"{path} was slow"


def wait_until_up(server):
    for _ in range(600):
        assert server.poll() is None, "the server stopped"
        with contextlib.suppress(urllib.error.URLError):
            return urllib.request.urlopen(os.environ["URL"] + "/healthz", timeout=5).close()
        time.sleep(0.1)
    raise AssertionError("the server didn't start")


@contextlib.contextmanager
def server(**url_options):
    """Gives the admin of a freshly started server. Any options are added to its database's URL."""
    admin = Client(secrets.token_hex(16))
    url = os.environ["DATABASE_URL"]
    for name, value in url_options.items():
        url += f"{'&' if '?' in url else '?'}{name}={urllib.parse.quote(value)}"
    settings = {**os.environ, "ADMIN_TOKEN": admin.token, "DATABASE_URL": url}
    process = subprocess.Popen([os.environ["PROGRAM"]], env=settings)
    try:
        wait_until_up(process)
        yield admin
    finally:
        process.terminate()
        process.wait()


def add_store(admin, opens=0, closes=24):
    """Gives the id and the manager of a new store, which keeps these hours every day, in UTC."""
    week = [{"days": DAYS, "opens": opens, "closes": closes}]
    store_id = admin.call("POST", "/stores", {"name": "Test", "time_zone": "UTC", "week": week})["id"]
    return store_id, Client(admin.call("POST", f"/stores/{store_id}/managers", {"name": "Mo"})["token"])


@contextlib.contextmanager
def store(opens, closes):
    """Gives the manager of the only store on a new server."""
    with server() as admin:
        yield add_store(admin, opens, closes)[1]


def psql(statements):
    command = ["psql", "-qAtc", statements, os.environ["DATABASE_URL"]]
    return subprocess.run(command, check=True, stdout=subprocess.PIPE, text=True).stdout


def tables():
    return psql("select tablename from pg_tables where schemaname = current_schema()").split()


def freeze_statistics():
    """Has Postgres look at the tables now and not again, as it wouldn't until they had grown by a tenth."""
    psql(";".join(f"alter table {table} set (autovacuum_enabled = false)" for table in tables()))
    psql(f"vacuum analyze {', '.join(tables())}")


def add_trading_store(admin, products, hours, one_in=1):
    """Gives the manager of a store whose products p0, p1… each sold 1 in one of every `one_in` hours,
    until an hour ago. Its rows go straight into the database, to save time."""
    store_id, manager = add_store(admin)
    psql(f"""
        set enable_seqscan = off; set jit = off;
        insert into product (store_id, sku, name, family, price, case_size)
        select {store_id}, 'p' || n, 'Jam', 'f' || n / 8, 1, 1 from generate_series(0, {products - 1}) n;
        insert into upload (store_id, hour, customers)
        select {store_id}, hour, 100
        from generate_series(timestamptz '{hours_ago(hours + 1)}', '{hours_ago(2)}', '1 hour') hour;
        insert into movement (store_id, product_id, kind, at, shelf, back)
        select store_id, id, 'delivery', '{hours_ago(hours + 1)}', {hours + 1}, 0
        from product where store_id = {store_id};
        with sold as (
          insert into sale (store_id, product_id, hour, units)
          select store_id, id, hour, 1 from upload join product using (store_id)
          where store_id = {store_id} and (id + extract(epoch from hour)::bigint / 3600) % {one_in} = 0
          order by hour, id returning *)
        insert into movement (store_id, product_id, kind, at, shelf, back)
        select store_id, product_id, 'sale', hour + interval '1 hour', -1, 0 from sold;
        insert into stock (store_id, product_id, shelf, back)
        select store_id, product_id, sum(shelf), 0 from movement where store_id = {store_id} group by 1, 2
    """)
    return manager
