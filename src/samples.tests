// Small stockrooms for the other tests to share.
import ./stockroom { Item, Stockroom }

// "saw" is inside "hacksaw" on the same shelf, and "pot" is inside "teapot" on another.
pub fn small_stockroom() -> Stockroom {
  Stockroom {
    departments: ["tools", "garden", "kitchen"],
    items: [
      Item { name: "hacksaw", department: "tools", status: :ordered },
      Item { name: "hammer", department: "tools" },
      Item { name: "saw", department: "tools", status: :ordered },
      Item { name: "pot", department: "garden", status: :ordered },
      Item { name: "rake", department: "garden" },
      Item { name: "teapot", department: "kitchen" },
      Item { name: "whisk", department: "kitchen" },
    ],
  }
}
