-- A little data to try the queries on. Order 1 has two items and two refunds, customer 3 has never
-- ordered, customer 4 has no region, order 5 is a guest's, and order 6 was canceled. Nobody
-- knows when customer 3 signed up, and one of order 1's refunds was paid two months later.
CREATE TABLE regions (id INTEGER PRIMARY KEY, name TEXT);
INSERT INTO regions VALUES (1, 'North'), (2, 'South'), (3, 'West');

CREATE TABLE customers (id INTEGER PRIMARY KEY, region_id INTEGER, segment TEXT, joined_on DATE);
INSERT INTO customers VALUES
  (1, 1, 'business', '2026-10-20'), (2, 1, 'consumer', '2026-12-01'), (3, 3, 'consumer', NULL),
  (4, NULL, 'consumer', '2027-01-05'), (5, 2, 'consumer', '2026-12-24');

CREATE TABLE stores (id INTEGER PRIMARY KEY, region_id INTEGER, name TEXT);
INSERT INTO stores VALUES (1, 1, 'Harbor'), (2, 2, 'Market');

CREATE TABLE products (id INTEGER PRIMARY KEY, category TEXT);
INSERT INTO products VALUES (1, 'books'), (2, 'games');

CREATE TABLE orders (
  id INTEGER PRIMARY KEY, customer_id INTEGER, store_id INTEGER, placed_at TIMESTAMP, status TEXT,
  amount NUMERIC
);
INSERT INTO orders VALUES
  (1, 1, 1, '2026-11-03 09:15:00', 'paid', 100),
  (2, 1, 2, '2026-11-30 23:59:00', 'paid', 45),
  (3, 2, 2, '2026-12-01 10:00:00', 'paid', 30),
  (4, 5, 2, '2026-12-24 16:30:00', 'paid', 60),
  (5, NULL, 1, '2027-01-02 12:00:00', 'paid', 15),
  (6, 2, 1, '2026-12-05 08:00:00', 'canceled', 500);

CREATE TABLE order_items (order_id INTEGER, product_id INTEGER, quantity INTEGER, price NUMERIC);
INSERT INTO order_items VALUES
  (1, 1, 4, 10), (1, 2, 2, 30), (2, 1, 3, 15), (3, 2, 1, 30), (4, 2, 2, 30), (5, 1, 1, 15),
  (6, 2, 10, 50);

CREATE TABLE refunds (order_id INTEGER, amount NUMERIC, paid_on DATE);
INSERT INTO refunds VALUES (1, 10, '2026-11-10'), (1, 30, '2027-01-04'), (4, 5, '2026-12-28');
