# Sideline Photo Royalties

An HTTP service, on Postgres, that divides a photographers' cooperative's receipts among its members.
