// A style or a fabric that someone can pick from a list.
pub data Choice { key id: Text, name: Text }
