import ./board { Board }

fn main() { Console.print("The board begins as {Board.new().sizes}.") }
