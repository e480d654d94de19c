// The header rows that tests put in front of their orders, named for their optional columns.

pub const plain = "id,side,quantity,limit\n"
pub const with_minimum = "id,side,quantity,limit,minimum\n"
pub const with_member = "id,member,side,quantity,limit\n"
pub const with_both = "id,member,side,quantity,limit,minimum\n"
