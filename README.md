# When a Crew Was Ready

An HTTP service that finds when each fire call first had a complete, qualified crew.
