// What an account, a galaxy, a catalog or an import may be called.
pub type Name = Text where 1 <= it.char_count() <= 100
