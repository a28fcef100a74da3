// What a manager puts to use, and sends to the team.
import time { Date }

pub data Plan { table: Text, cutover: Date? = none }
