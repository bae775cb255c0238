CREATE TABLE regions (id INTEGER, name TEXT);
INSERT INTO regions VALUES (1, 'North'), (2, 'South');
CREATE TABLE customers (id INTEGER, region_id INTEGER, joined_on DATE);
INSERT INTO customers VALUES
  (1, 1, '2025-11-20'), (2, 2, '2026-11-05'), (3, 1, '2026-12-31'), (4, NULL, '2027-01-02'), (5, 2, NULL);
CREATE TABLE orders (id INTEGER, customer_id INTEGER, placed_at TIMESTAMP, shipped_on DATE, amount NUMERIC);
INSERT INTO orders VALUES
  (1, 1, '2026-01-15 10:00:00', '2026-01-16', 40),
  (2, 1, '2026-11-03 09:15:00', '2026-11-04', 100),
  (3, 2, '2026-11-30 23:59:00', '2026-12-02', 60),
  (4, 1, '2026-12-24 16:30:00', '2027-01-04', 80),
  (5, 3, '2027-01-02 12:00:00', NULL, 120),
  (6, NULL, '2027-03-01 00:00:00', '2027-03-02', 50);
CREATE TABLE refunds (order_id INTEGER, paid_on DATE, amount NUMERIC);
INSERT INTO refunds VALUES (2, '2027-01-05', 10), (2, '2027-01-06', 30), (3, '2026-12-10', 5);
