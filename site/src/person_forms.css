label[for] { margin-bottom: .35rem }
