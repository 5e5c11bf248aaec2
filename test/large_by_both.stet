import ./large/tables

fn main() { tables.check(:both) }
