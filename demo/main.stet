// Splits a short Postgres script, and prints what a driver would send for each statement.

import splitter { Argument }
import splitter/dialect

const script = """
  -- Greets a customer; politely.
  CREATE FUNCTION greet(name text) RETURNS text AS $$
    SELECT 'Hello; ' || name;
  $$ LANGUAGE sql;

  UPDATE orders SET note = ':unchanged', total = :total::numeric
  WHERE id IN (:ids);
  """

fn main() {
  arguments: Map<Text, Argument<Int>> = Map.of_pairs([("total", :one(250)), ("ids", :list([4, 8]))])
  for statement in splitter.split(script, dialect.postgres) {
    bound = statement.bind(arguments)
    Console.print("-- line {statement.line}, values {bound.values}\n{bound.text}")
  }
}
